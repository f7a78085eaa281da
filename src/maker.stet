// Makes a puzzle: it reshapes a loop until its pearl sites pin it down, and then thins them out.
import random { Rng }
import ./deductions { Grade }
import ./grid { Direction, Extent, Square }
import ./puzzles { Puzzle }
import ./shapes { Shape }
import ./solver { Solved }

// A tiny grid may have no puzzle of a grade, so the search has to end somewhere.
pub const max_loops = 2000

// A loop that's still ambiguous after this many rounds is dropped for a new one.
const max_reshapings = 200

// Without any one of its pearls, the solver can't finish the puzzle at this grade.
spec fn needs_every_pearl(puzzle: Puzzle, grade: Grade) -> Bool {
  every square in puzzle.pearl_squares() { solver.solve(puzzle.without(square), grade) is none }
}

// The same arguments always give the same puzzle. Returns none if no loop gave this grade.
pub fn make(extent: Extent, grade: Grade, seed: Int) -> Solved? {
  claim if result is some(made) { made.grade() == grade and made.puzzle.extent() == extent }
  claim if result is some(made) { solver.solve(made.puzzle, grade) == made }
  claim if result is some(made) { needs_every_pearl(made.puzzle, grade) }

  // Giving up any sooner could lose a puzzle that someone has printed.
  claim if result is none { string_pearls.calls.size == 2000 }

  // Each grade has its own stream, so that one answer doesn't give away another.
  var rng = random.stream(seed, Int(grade))
  for tried in 0..max_loops {
    invariant string_pearls.calls.size == tried

    full = string_pearls(extent, grade, edit rng) else continue
    thinned = thin(full, grade, edit rng)
    if thinned.grade() == grade { return thinned }
  }

  none
}

// A loop offers enough sites once a pearl on each of them lets the solver find it.
fn string_pearls(extent: Extent, grade: Grade, edit rng: Rng) -> Solved? {
  claim if result is some(full) { solver.solve(full.puzzle, grade) == full }
  claim if result is some(full) { full.puzzle.extent() == extent }

  var shape = Shape.grown(extent, edit rng)
  for _ in 0..max_reshapings {
    puzzle = Puzzle.fully_strung(shape.outline())
    if solver.solve(puzzle, grade) is some(solved) { return solved }
    shape.reshape(undecided(puzzle, grade), 10, edit rng)
  }

  none
}

// Lists the squares where the solver is stuck. Only these are reshaped, since a large loop would
// almost never come right everywhere at once.
fn undecided(puzzle: Puzzle, grade: Grade) -> List<Square> {
  work = solver.work_on(puzzle, grade) catch solver.Contradiction(_) {
    panic("a loop satisfies the pearls on its own sites")
  }

  puzzle.extent()
    .squares()
    .filter(square => Direction.all.any(way => work.board.mark(square, way) == :unknown))
}

// Removes pearls in a random order, until the puzzle can't be solved without any that's left.
fn thin(take full: Solved, grade: Grade, edit rng: Rng) -> Solved {
  proved require solver.solve(full.puzzle, grade) == full
  claim solver.solve(result.puzzle, grade) == result
  claim needs_every_pearl(result.puzzle, grade)
  claim result.puzzle.extent() == (old full).puzzle.extent()

  var solved = full
  loop {
    // A removal can shorten a guess, and so free a pearl that was needed earlier in the round.
    var squares = solved.puzzle.pearl_squares(), has_changed = false
    rng.shuffle(edit squares)
    for at, square in squares {
      invariant has_changed or every kept in solved.puzzle.pearl_squares() {
        squares[at..].has(kept) or solver.solve(solved.puzzle.without(kept), grade) is none
      }

      if solver.solve(solved.puzzle.without(square), grade) is some(thinner) {
        solved = thinner
        has_changed = true
      }
    }

    if not has_changed { return solved }
  }
}
