import ./model
import ./puzzles { Pearl }
import ./samples { drawn, walk }

test "black pearls in opposite corners force the border" {
  solved = solve(drawn("x.. ... ..x"), each(Grade.all)) else panic("it has one answer")
  expect solved.answer.squares == walk(0, 0, "eesswwnn")
  expect solved.grade() == :easy
}

test "a puzzle that has several answers is left unsolved" {
  expect solve(drawn(each("... ... ...", "x.. ... ...", ".o. ... ...")), each(Grade.all)) is none
}

test "a puzzle that has no answer ends in a contradiction" {
  expect work_on(drawn("o.. ... ..."), :easy) fails Contradiction {}
  expect work_on(drawn("... .x. ..."), :easy) fails Contradiction {}

  // This one would take two loops.
  expect work_on(drawn("x.xx.x ...... x.xx.x"), :easy) fails Contradiction {}
}

// If the solver finds an answer, the model has to find that one alone, and if it finds a
// contradiction, none. Returns whether it found an answer.
fn compare_with_model(puzzle: Puzzle) -> Bool {
  answers = model.answers(puzzle)
  work = work_on(puzzle, :hard) catch Contradiction(_) {
    expect answers.is_empty()
    return false
  }

  string = work.answer() else return false
  expect answers.size == 1 and model.is_answer(puzzle, string.squares)
  true
}

type Line = Int where 0 <= it < 5

test "it agrees with the model on scattered pearls" (pearls: List<(Line, Line, Pearl)>) {
  var puzzle = drawn("..... ..... ..... ..... .....")
  for (x, y, pearl) in pearls { puzzle.put(Square { x, y }, pearl) }

  _ = compare_with_model(puzzle)
}

test "it agrees with the model on every pair of pearls on a small grid" {
  empty = drawn(".... .... .... ....")
  placings = empty.extent().squares().flat_map(square => Pearl.all.map(pearl => (square, pearl)))
  var solved = 0
  for at, first in placings {
    for second in placings[..at] {
      var puzzle = copy empty
      for (square, pearl) in [first, second] { puzzle.put(square, pearl) }
      if compare_with_model(puzzle) { solved += 1 }
    }
  }

  expect solved > 0
}
