import random
import ./deductions { Technique }
import ./model
import ./puzzles { Pearl }
import ./referee { Sheet, easy_rules, opposite, pattern_rules }
import ./samples { drawn, every_technique, made, walk }

test "black pearls in opposite corners force the border" {
  solved = solve(drawn("x.. ... ..x"), each(Grade.all)) else panic("it has one answer")
  expect solved.answer.squares == walk(0, 0, "eesswwnn")
  expect solved.grade() == :easy
}

test "a puzzle that has several answers is left unsolved" {
  expect solve(drawn(each("... ... ...", "x.. ... ...", ".o. ... ...")), each(Grade.all)) is none
}

test "a puzzle that has no answer ends in a contradiction" {
  expect work_on(drawn("o.. ... ..."), :easy) fails Contradiction {}
  expect work_on(drawn("... .x. ..."), :easy) fails Contradiction {}

  // This one would take two loops.
  expect work_on(drawn("x.xx.x ...... x.xx.x"), :easy) fails Contradiction {}
}

// If the solver finds an answer, the model has to find that one alone, and if it finds a
// contradiction, none. Returns whether it found an answer.
fn compare_with_model(puzzle: Puzzle) -> Bool {
  answers = model.answers(puzzle)
  work = work_on(puzzle, :hard) catch Contradiction(_) {
    expect answers.is_empty()
    return false
  }

  string = work.answer() else return false
  expect answers.size == 1 and model.is_answer(puzzle, string.squares)
  true
}

type Line = Int where 0 <= it < 5

test "it agrees with the model on scattered pearls" (pearls: List<(Line, Line, Pearl)>) {
  var puzzle = drawn("..... ..... ..... ..... .....")
  for (x, y, pearl) in pearls { puzzle.put(Square { x, y }, pearl) }

  _ = compare_with_model(puzzle)
}

test "it agrees with the model on every pair of pearls on a small grid" {
  empty = drawn(".... .... .... ....")
  placings = empty.extent().squares().flat_map(square => Pearl.all.map(pearl => (square, pearl)))
  var solved = 0
  for at, first in placings {
    for second in placings[..at] {
      var puzzle = copy empty
      for (square, pearl) in [first, second] { puzzle.put(square, pearl) }
      if compare_with_model(puzzle) { solved += 1 }
    }
  }

  expect solved > 0
}

// Returns the marks that the solver makes from a guess, with no limit, if they end in a
// contradiction. The guess is the first.
fn refutation(board: Board, square: Square, way: Direction, guess: Mark) -> List<Deduction>? {
  var trial = Work { board }
  {
    trial.record(Deduction(:long_guess, square, way, guess))
    trial.follow(0)
  } catch Contradiction(_) {
    return trial.steps
  }

  none
}

// The solver's board and the referee's sheet, with the same marks on both.
type Replay { board: Board, sheet: Sheet }

// Returns how many marks it takes to contradict the quickest wrong guess, if there's any.
fn Replay.quickest_guess(self) -> Size? {
  @sheet.open_links()
    .flat_map(
      ((square, way)) => [Mark.string, Mark.gap].filter_map(
        guess => refutation(@board, square, way, guess)?.size
      )
    )
    .min()
}

fn Replay.expect_stuck(edit self, grade: Grade) {
  expect @sheet.next_deduction(easy_rules) is none
  if grade == :easy { return }
  expect @sheet.next_deduction(pattern_rules) is none
  reach = if grade == :medium { 8 } else { 40 }
  if @quickest_guess() is some(marks) { expect marks > reach }
}

// Returns how many marks the guess takes.
fn Replay.check_guess(self, step: Deduction) -> Size {
  chain = refutation(@board, step.square, step.way, opposite(step.mark))
    else panic("the guess isn't contradicted")
  var trial = copy @sheet
  expect trial.is_contradicted_by(chain)
  chain.size
}

// The step has to follow for its reason, have that reason's grade, and wait for the easier ones.
fn Replay.check(edit self, step: Deduction) {
  if easy_rules.has(step.technique) {
    expect step.technique.grade == :easy and @sheet.justifies(step)
  } else if pattern_rules.has(step.technique) {
    expect step.technique.grade == :medium and @sheet.justifies(step)
    @expect_stuck(:easy)
  } else if step.technique == :short_guess {
    expect step.technique.grade == :medium and @check_guess(step) <= 8
    expect @sheet.next_deduction(easy_rules + pattern_rules) is none
  } else {
    expect step.technique.grade == :hard and @check_guess(step) <= 40
    @expect_stuck(:medium)
  }
}

// Checks each step against the marks before it.
fn replay(puzzle: Puzzle, steps: [Deduction]) -> Replay {
  var so_far = Replay { board: Board(puzzle), sheet: Sheet(puzzle) }
  for step in steps {
    so_far.check(step)
    so_far.board.set(step.square, step.way, step.mark)
    so_far.sheet.write(step)
  }

  so_far
}

test "each step of a made puzzle follows for its reason, and comes when easier ones are stuck" {
  solved = made(8, 7, each(Grade.all), each(0..8))
  expect replay(solved.puzzle, solved.steps).sheet.is_finished()
}

test "the replay meets every technique, even the rare patterns" {
  var met = Set<Technique>()
  for picture in every_technique {
    solved = solve(drawn(picture), :hard) else panic("it has one answer")
    expect replay(solved.puzzle, solved.steps).sheet.is_finished()
    met.extend(solved.steps.map(step => step.technique))
  }

  expect Technique.all.filter(technique => not met.has(technique)) == []
}

test "without any one of its pearls, a made puzzle really is stuck at its grade" {
  grade = each(Grade.all)
  puzzle = made(6, 6, grade, each(0..4)).puzzle
  for square in puzzle.pearl_squares() {
    thinner = puzzle.without(square)
    var end = replay(thinner, work_on(thinner, grade).steps)
    expect not end.sheet.is_finished()
    end.expect_stuck(grade)
  }
}

// Made puzzles meet some positions only once in thousands, so this also marks links at random, as
// guesses do. The marks are mostly gaps, since string soon decides everything near it.
test "whatever is marked, the solver draws every easy consequence and no other" {
  var rng = random.new(each(0..20))
  for _ in 0..20 {
    var puzzle = drawn("....... ....... ....... ....... ....... .......")
    for _ in 0..3 {
      puzzle.put(Square { x: 1 + rng.below(5), y: 1 + rng.below(4) }, rng.choice(Pearl.all))
    }

    var work = work_on(puzzle, :easy) catch Contradiction(_) { continue }
    var sheet = replay(puzzle, work.steps).sheet
    while rng.choice(sheet.open_links()) is some((square, way)) {
      first = work.steps.size
      work.record(Deduction(:long_guess, square, way, if rng.chance(0.8) { :gap } else { :string }))
      work.follow(first) catch Contradiction(_) {
        expect sheet.is_contradicted_by(work.steps[first..])
        break
      }

      expect not sheet.is_contradicted_by(work.steps[first..])
      expect sheet.next_deduction(easy_rules) is none
    }
  }
}

test "puzzles that a white pearl's turn decides are easy, though they were once graded medium" {
  puzzle = drawn(
    each(
      "...... o..o.x .o.o.. ...... o.o.x. ......",
      "...... .oo..o .x..o. ...... ox.o.o ......",
      "..o... ..x..o .o..o. ....o. ..o... .o...x",
    )
  )
  expect solve(puzzle, :hard)?.grade() == :easy
}

test "a guess is followed for as many marks as it's allowed, and no more" {
  set_time_limit(120s)
  var lengths = Set<Size>()
  for seed in 0..10 {
    puzzle = made(9, 9, :hard, seed).puzzle
    stopped = replay(puzzle, work_on(puzzle, :easy).steps)
    for (square, way) in stopped.sheet.open_links() {
      for guess in [Mark.string, Mark.gap] {
        length = refutation(stopped.board, square, way, guess)?.size else continue
        expect refute(stopped.board, square, way, guess, length) == length
        expect refute(stopped.board, square, way, guess, length - 1) is none
        lengths.add(length)
      }
    }
  }

  // The samples reach both sides of both limits.
  expect [8, 9, 40, 41].filter(length => not lengths.has(length)) == []
}
