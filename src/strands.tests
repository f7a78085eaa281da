import ./samples { drawn, pencil, walk }

const corner = Square { x: 0, y: 0 }

test "a strand can't close while a pearl is left out" {
  var board = Board(drawn(".o.. .... ..o."))
  pencil(edit board, 0, 0, "eesww")
  expect trace_from(board, corner, :east) == walk(0, 0, "eeswwn")
  expect deduce(board, Square { x: 2, y: 0 }, :south)
    == Deduction(:early_loop, corner.step(:south), :north, :gap)
}

test "a strand that has every pearl may close" {
  var board = Board(drawn(".o.. .... ...."))
  pencil(edit board, 0, 0, "eesww")
  expect deduce(board, corner, :east) is none
}

test "a loop that has closed too early is contradicted" {
  var board = Board(drawn(".... .... ..o."))
  pencil(edit board, 0, 0, "eswn")
  expect deduce(board, corner, :east) == Deduction(:early_loop, corner.step(:south), :north, :gap)
}

test "a walk stops where the string branches" {
  var board = Board(drawn(".... .... ...."))
  pencil(edit board, 0, 0, "eeswn")
  expect trace_from(board, corner, :east) == walk(0, 0, "ee")
}
