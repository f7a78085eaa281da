import ./deductions { Technique }
import ./model
import ./puzzles { Pearl }
import ./referee { Sheet, easy_rules, opposite, pattern_rules }
import ./samples { drawn, made, walk }

test "black pearls in opposite corners force the border" {
  solved = solve(drawn("x.. ... ..x"), each(Grade.all)) else panic("it has one answer")
  expect solved.answer.squares == walk(0, 0, "eesswwnn")
  expect solved.grade() == :easy
}

test "a puzzle that has several answers is left unsolved" {
  expect solve(drawn(each("... ... ...", "x.. ... ...", ".o. ... ...")), each(Grade.all)) is none
}

test "a puzzle that has no answer ends in a contradiction" {
  expect work_on(drawn("o.. ... ..."), :easy) fails Contradiction {}
  expect work_on(drawn("... .x. ..."), :easy) fails Contradiction {}

  // This one would take two loops.
  expect work_on(drawn("x.xx.x ...... x.xx.x"), :easy) fails Contradiction {}
}

// If the solver finds an answer, the model has to find that one alone, and if it finds a
// contradiction, none. Returns whether it found an answer.
fn compare_with_model(puzzle: Puzzle) -> Bool {
  answers = model.answers(puzzle)
  work = work_on(puzzle, :hard) catch Contradiction(_) {
    expect answers.is_empty()
    return false
  }

  string = work.answer() else return false
  expect answers.size == 1 and model.is_answer(puzzle, string.squares)
  true
}

type Line = Int where 0 <= it < 5

test "it agrees with the model on scattered pearls" (pearls: List<(Line, Line, Pearl)>) {
  var puzzle = drawn("..... ..... ..... ..... .....")
  for (x, y, pearl) in pearls { puzzle.put(Square { x, y }, pearl) }

  _ = compare_with_model(puzzle)
}

test "it agrees with the model on every pair of pearls on a small grid" {
  empty = drawn(".... .... .... ....")
  placings = empty.extent().squares().flat_map(square => Pearl.all.map(pearl => (square, pearl)))
  var solved = 0
  for at, first in placings {
    for second in placings[..at] {
      var puzzle = copy empty
      for (square, pearl) in [first, second] { puzzle.put(square, pearl) }
      if compare_with_model(puzzle) { solved += 1 }
    }
  }

  expect solved > 0
}

// Returns the marks that the solver makes from a guess, with no limit, if they end in a
// contradiction. The guess is the first.
fn refutation(board: Board, square: Square, way: Direction, guess: Mark) -> List<Deduction>? {
  var trial = Work { board }
  {
    trial.record(Deduction(:long_guess, square, way, guess))
    trial.follow(0)
  } catch Contradiction(_) {
    return trial.steps
  }

  none
}

// The solver's board and the referee's sheet, with the same marks on both.
type Replay { board: Board, sheet: Sheet }

fn Replay.check_guess(self, step: Deduction) {
  chain = refutation(@board, step.square, step.way, opposite(step.mark))
    else panic("the guess isn't contradicted")
  var trial = copy @sheet
  expect trial.is_contradicted_by(chain)
  if step.technique == :short_guess {
    expect chain.size <= 8 and step.technique.grade == :medium
  } else {
    expect 8 < chain.size <= 40 and step.technique.grade == :hard
  }
}

fn Replay.check(edit self, step: Deduction) {
  if step.technique is :short_guess | :long_guess {
    @check_guess(step)
  } else {
    expect @sheet.justifies(step)
    expect step.technique.grade
      == if pattern_rules.has(step.technique) { Grade.medium } else { :easy }
  }
}

// Checks each step against the marks before it.
fn replay(puzzle: Puzzle, steps: [Deduction]) -> Replay {
  var so_far = Replay { board: Board(puzzle), sheet: Sheet(puzzle) }
  for step in steps {
    so_far.check(step)
    so_far.board.set(step.square, step.way, step.mark)
    so_far.sheet.write(step)
  }

  so_far
}

test "each step of a made puzzle follows for the reason that it gives, and they finish it" {
  solved = made(8, 7, each(Grade.all), each(0..8))
  expect replay(solved.puzzle, solved.steps).sheet.is_finished()
}

test "the replay meets every technique, even the rare patterns" {
  pictures = [
    "x...o. ...... ..x... .o.o.. ...... ..x.o.",
    "..o... ....o. x..o.. ...o.o o..o.. ......",
    ".....o.. o.o...o. ........ x..xx..x ....o... x..o.... .....x..",
  ]
  var met = Set<Technique>()
  for picture in pictures {
    solved = solve(drawn(picture), :hard) else panic("it has one answer")
    expect replay(solved.puzzle, solved.steps).sheet.is_finished()
    met.extend(solved.steps.map(step => step.technique))
  }

  expect Technique.all.filter(technique => not met.has(technique)) == []
}
