test "a step back undoes a step, and a left turn undoes a right turn" {
  way = each(Direction.all)
  start = Square { x: 0, y: 3 }
  expect start.step(way) != start
  expect start.step(way).step(way.back()) == start
  expect way.right().left() == way
}

test "each square of a grid has its own value" {
  extent = Extent { width: 3, height: 2 }
  var numbers = filled(extent, 0)
  for number, square in extent.squares() { numbers.put(square, number) }

  expect extent.squares().map(square => numbers.at(square)) == [0, 1, 2, 3, 4, 5]
  expect numbers.at(Square { x: 0, y: 1 }) == 3
  expect not extent.has(Square { x: 3, y: 0 }) and not extent.has(Square { x: 0, y: -1 })
}
