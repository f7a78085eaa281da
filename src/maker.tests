import ./model
import ./referee { can_solve, easy_rules }
import ./samples { made }

test "trying every loop finds the puzzle's answer and no other" {
  (width, height) = each((5, 5), (6, 5), (5, 6))
  solved = made(width, height, each(Grade.all), each(0..8))
  answers = model.answers(solved.puzzle)
  expect answers.size == 1
  expect model.is_answer(solved.puzzle, solved.answer.squares)
}

test "a puzzle has the grade that was asked for, and easier techniques don't solve it" {
  grade = each(Grade.all)
  solved = made(9, 7, grade, each(0..10))
  expect solved.grade() == grade
  for limit in Grade.all {
    expected: Grade? = if Int(limit) >= Int(grade) { grade } else { none }
    expect solver.solve(solved.puzzle, limit)?.grade() == expected
  }
}

test "an easy puzzle takes no guess" {
  expect not made(12, 12, :easy, each(0..10)).steps.any(step => step.technique.is_guess())
}

test "every pearl is needed" {
  grade = each(Grade.all)
  puzzle = made(8, 8, grade, each(0..5)).puzzle
  for square in puzzle.pearl_squares() {
    expect solver.solve(puzzle.without(square), grade) is none
  }
}

// The referee works these out without the solver. The seeds above 100 once gave a spare pearl,
// or a medium puzzle that was really easy.
test "easy rules finish an easy puzzle, and don't without any one of its pearls" {
  (side, seed) = each((8, 0), (8, 1), (8, 2), (8, 3), (6, 881), (10, 517))
  puzzle = made(side, side, :easy, seed).puzzle
  expect can_solve(puzzle, easy_rules)
  for square in puzzle.pearl_squares() { expect not can_solve(puzzle.without(square), easy_rules) }
}

test "easy rules don't finish a medium or hard puzzle" {
  puzzle = made(6, 6, each(Grade.medium, Grade.hard), each(0, 1, 2, 3, 587, 1130, 1920)).puzzle
  expect not can_solve(puzzle, easy_rules)
}

test "a seed repeats its puzzle, and another seed or grade has another answer" {
  first = made(8, 8, :easy, 1)
  expect made(8, 8, :easy, 1).puzzle == first.puzzle
  expect Set.of(made(8, 8, :easy, 2).answer.squares) != Set.of(first.answer.squares)
  expect Set.of(made(8, 8, :medium, 1).answer.squares) != Set.of(first.answer.squares)
}

test "a grid that's too small for its grade gives no puzzle" {
  set_time_limit(120s)
  expect make(Extent { width: 3, height: 3 }, :hard, 1) is none
}
