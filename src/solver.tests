import ./model
import ./samples { drawn, walk }

test "black pearls in opposite corners force the border" {
  solved = solve(drawn("x.. ... ..x"), each(Grade.all)) else panic("it has one answer")
  expect solved.answer.squares == walk(0, 0, "eesswwnn")
  expect solved.grade() == :easy
}

test "a puzzle that has several answers is left unsolved" {
  expect solve(drawn(each("... ... ...", "x.. ... ...", ".o. ... ...")), each(Grade.all)) is none
}

test "a puzzle that has no answer ends in a contradiction" {
  expect work_on(drawn("o.. ... ..."), :easy) fails Contradiction {}
  expect work_on(drawn("... .x. ..."), :easy) fails Contradiction {}

  // This one would take two loops.
  expect work_on(drawn("x.xx.x ...... x.xx.x"), :easy) fails Contradiction {}
}

type Line = Int where 0 <= it < 5

test "whatever it solves, the model finds that answer and no other" (
  pearls: List<(Line, Line, puzzles.Pearl)>,
) {
  var puzzle = drawn("..... ..... ..... ..... .....")
  for (x, y, pearl) in pearls { puzzle.put(Square { x, y }, pearl) }

  answers = model.answers(puzzle)
  work = work_on(puzzle, :hard) catch Contradiction(_) {
    expect answers.is_empty()
    return
  }

  if work.answer() is some(string) {
    expect answers.size == 1 and model.is_answer(puzzle, string.squares)
  }
}

test "a wrong guess is refuted, but only within its reach, and a right one never is" {
  board = Board(drawn("....... ....... ..ooo.. ....... ......."))
  middle = Square { x: 3, y: 2 }
  length = refute(board, middle, :east, :string, long_reach) else panic("three whites in a row")
  expect refute(board, middle, :east, :string, length) == length
  expect refute(board, middle, :east, :string, length - 1) is none
  expect refute(board, middle, :south, :string, long_reach) is none
}
