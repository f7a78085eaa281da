test "a puzzle gets the first layout that fits it" {
  extent = Extent { width: each(3..=25), height: each(3..=32) }
  expected = match (extent.width, extent.height) {
    (3..=12, 3..=9) => 6
    (3..=12, 10..=15) => 4
    (13..=25, 3..=15) => 2
    else => 1
  }

  expect for_puzzle(extent).capacity() == expected
}

test "answers go 12 to a page unless a side is above 15" {
  small = Extent { width: 15, height: 15 }
  expect for_answers([small, small]).capacity() == 12
  expect for_answers([small, Extent { width: 16, height: 3 }]).capacity() == 4
  expect for_answers([Extent { width: 3, height: 16 }, small]).capacity() == 4
}

test "the rooms share out the page between its margins" {
  (layout, paper) = (each(Layout.all), each(Paper.all))
  (first, last) = (layout.room(paper, 0), layout.room(paper, layout.capacity() - 1))
  expect first.left <= 15 * mm and last.right() >= paper.width - 15 * mm
  expect first.top <= 15 * mm and last.bottom() >= paper.height - 23 * mm
  expect layout.capacity() * first.width * first.height > paper.width * paper.height * 2 / 3
}
