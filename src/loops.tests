import ./samples { walk }

const three = Extent { width: 3, height: 3 }

test "a loop bends at its corners, and nowhere else" {
  string = Loop.of(three, walk(0, 0, "eeswwn")) else panic("it's a loop")
  expect List.filled_by(6, at => string.bends_at(at)) == [true, false, true, true, false, true]
}

test "a walk isn't a loop if it's empty, open, doubled back, off the grid or crossed" {
  expect Loop.of(three, []) is none
  expect Loop.of(three, walk(0, 0, "eess")) is none
  expect Loop.of(three, walk(0, 0, "ew")) is none
  expect Loop.of(three, walk(2, 0, "eswn")) is none
  expect Loop.of(three, walk(0, 0, "essenwwn")) is none
}
