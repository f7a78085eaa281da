import ./samples { drawn, pencil }

const middle = Square { x: 2, y: 2 }

test "a lone pearl in the open tells nothing" {
  expect deduce(Board(drawn("..... ..... ..o.. ..... .....")), middle) is none
  expect deduce(Board(drawn("..... ..... ..x.. ..... .....")), middle) is none
}

test "the string runs along the border through a white pearl, and away from it at a black one" {
  top = Square { x: 2, y: 0 }
  expect deduce(Board(drawn("..o.. ..... .....")), top)
    == Deduction(:white_straight, top, :east, :string)
  expect deduce(Board(drawn("..x.. ..... .....")), top)
    == Deduction(:black_turn, top, :south, :string)
}

test "a string that comes straight into a white pearl turns after it" {
  var board = Board(drawn("..... ..... ..o.. ..... ....."))
  pencil(edit board, 0, 2, "eee")
  expect from_white(board, middle, :east) == Deduction(:white_turn, middle.step(:east), :east, :gap)
}

test "the string can't cross a white pearl between two squares that have no room to turn" {
  var board = Board(drawn("..... ..... ..o.. ..... ....."))
  for beside in [middle.step(:west), middle.step(:east)] {
    expect deduce(board, middle) is none
    board.set(beside, :north, :gap)
    board.set(beside, :south, :gap)
  }

  expect deduce(board, middle) == Deduction(:white_turn, middle, :east, :gap)
}

test "a black pearl's arm is two links long, and can't meet a string side on" {
  var board = Board(drawn("..... ..... ..x.. ..... ....."))
  pencil(edit board, 2, 2, "e")
  pencil(edit board, 1, 1, "e")
  expect from_black(board, middle, :east)
    == Deduction(:black_straight, middle.step(:east), :east, :string)
  expect from_black(board, middle, :north) == Deduction(:black_straight, middle, :north, :gap)
}

test "the string neither branches nor ends" {
  var board = Board(drawn("..... ..... ..... ..... ....."))
  corner = Square { x: 0, y: 0 }
  pencil(edit board, 0, 0, "essee")
  expect deduce(board, middle) == Deduction(:no_branch, middle, :north, :gap)
  expect deduce(board, corner) == Deduction(:no_dead_end, corner, :south, :string)
}
