test "a section is a grade, a width, a height and a count" {
  extent = Extent { width: 12, height: 9 }
  expect Section.read("hard:12x9:4") == Section { grade: :hard, extent, count: 4 }
}

test "a section reads back from its name" (section: Section) {
  expect Section.read(section.name()) == section
}

test "a grid is 3 to 25 wide and 3 to 32 high, and a count is 1 to 500" {
  (width, height) = (each(0, 2, 3, 25, 26), each(1, 2, 3, 32, 33))
  count = each(0, 1, 500, 501)
  is_allowed = width is 3 | 25 and height is 3 | 32 and count is 1 | 500
  expect (Section.read("easy:{width}x{height}:{count}") is not none) == is_allowed
}

test "a malformed section is refused" {
  for text in [
    "", "easy", "easy:7x7", "easy:7x7:", "easy:7x7:1:", "easy:7x7:1:1", ":7x7:1", "cruel:7x7:1",
    "Easy:7x7:1", "easy:7:1", "easy:7x:1", "easy:x7:1", "easy:7x7x7:1", "easy:7X7:1", "easy:7×7:1",
    "easy:+7x7:1", "easy:7x7:-1", "easy:7x7:1.5", "easy:7x7: 1", "easy:7x7:99999999999999999999",
    "easy:99999999999999999999x7:1",
  ] {
    expect Section.read(text) is none
  }
}
