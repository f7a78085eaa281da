// Solves a puzzle as a person would, one forced link at a time.
import ./boards { Board }
import ./deductions { Deduction, Grade }
import ./direct
import ./grid { Direction, Square }
import ./loops { Loop }
import ./patterns
import ./puzzles { Puzzle }
import ./strands

// A board, and the deductions that put its marks there, in order.
pub type Work { pub readonly board: Board, pub readonly steps: List<Deduction> = [] }

pub type Contradiction {}

fn Work.record(edit self, step: Deduction) {
  found = @board.mark(step.square, step.way)
  if found == step.mark { return }
  if found != :unknown { fail Contradiction {} }
  @board.set(step.square, step.way, step.mark)
  @steps.push(step)
}

// Makes every direct deduction at one square.
fn Work.examine(edit self, square: Square) {
  while direct.deduce(@board, square) is some(step) { @record(step) }
}

// Looks wherever a new mark may matter: at both of its squares, the pearls beside them, and the
// ends of its strand.
fn Work.look_around(edit self, step: Deduction) {
  for square in [step.square, step.square.step(step.way)] {
    @examine(square)
    for way in Direction.all {
      if @board.puzzle.pearl(square.step(way)) is not none { @examine(square.step(way)) }
    }
  }

  if step.mark == :string and strands.deduce(@board, step.square, step.way) is some(next) {
    @record(next)
  }
}

// Draws the easy consequences of the steps from position `first` on, nearest first.
fn Work.follow(edit self, first: Size) {
  var next = first
  while next < @steps.size {
    @look_around(@steps[next])
    next += 1
  }
}

// Returns the loop on the board, once it's closed and satisfies every pearl.
pub fn Work.answer(self) -> Loop? {
  start = try @board.puzzle.pearl_outside([])
  way = try Direction.all.first_where(way => @board.is_string(start, way))
  squares = strands.trace_from(@board, start, way)
  closing = try start.way_to(squares[squares.size - 1])
  if not @board.is_string(start, closing) { return none }
  string = try Loop.of(@board.puzzle.extent(), squares)
  if @board.puzzle.accepts(string) { string } else { none }
}

// Finds the easiest way on, for when the easy deductions have run out.
fn unstick(board: Board, limit: Grade) -> Deduction? {
  if limit == :easy { return none }
  patterns.find(board)
}

// Deduces all that it can with techniques up to `limit`, and only uses a harder one when the easier
// ones are stuck. It only fails if the puzzle has no answer.
pub fn work_on(puzzle: Puzzle, limit: Grade) -> Work {
  var work = Work { board: Board(puzzle) }
  for square in puzzle.extent().squares() { work.examine(square) }
  work.follow(0)
  while work.answer() is none and unstick(work.board, limit) is some(step) {
    first = work.steps.size
    work.record(step)
    work.follow(first)
  }

  work
}

// A puzzle, its answer, and the deductions that lead there.
pub type Solved {
  pub readonly puzzle: Puzzle,
  pub readonly answer: Loop,
  pub readonly steps: List<Deduction>,
}

// Returns none unless techniques up to `limit` force an answer.
pub fn solve(puzzle: Puzzle, limit: Grade) -> Solved? {
  work = work_on(puzzle, limit) catch Contradiction(_) { return none }
  Solved { puzzle, answer: try work.answer(), steps: work.steps }
}

pub fn Solved.grade(self) -> Grade {
  if @steps.any(step => step.technique.grade == :hard) { return :hard }
  if @steps.any(step => step.technique.grade == :medium) { :medium } else { :easy }
}
