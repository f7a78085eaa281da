// Solves a puzzle as a person would, one forced link at a time.
import ./boards { Board, Mark }
import ./deductions { Deduction, Grade }
import ./direct
import ./grid { Direction, Square }
import ./loops { Loop }
import ./patterns
import ./puzzles { Puzzle }
import ./rules
import ./strands
import ./stuck { has_used_every_pattern, is_all_settled, is_near, is_settled }

// How many marks a guess may take to be contradicted, counting the guess and any gaps. A short one
// can be followed in the head, and a long one with a pencil. No puzzle needs a longer one.
const short_reach = 8
const long_reach = 40

// A board, and the deductions that put its marks there, in order.
pub type Work { pub readonly board: Board, pub readonly steps: List<Deduction> = [] }

pub type Contradiction {}

spec fn Work.keeps_answers_of(self, earlier: Work) -> Bool {
  @board.puzzle == earlier.board.puzzle and every string: Loop {
    if earlier.board.allows(string) { @board.allows(string) }
  }
}

spec fn Work.has_no_answer(self) -> Bool {
  every string: Loop { not @board.allows(string) }
}

// The square is settled, or else it's near one of the steps from position `first` on, so that
// following those will come to it.
spec fn Work.tracks(self, square: Square, first: Int) -> Bool {
  is_settled(@board, square)
    or any at in 0..@steps.size { at >= first and is_near(@board.puzzle, @steps[at], square) }
}

spec fn Work.tracks_all(self, first: Int) -> Bool {
  every square: Square {
    if @board.has(square) { @tracks(square, first) }
  }
}

// Steps have only been added, and they account for each square that's no longer settled.
spec fn Work.keeps_track_of(self, earlier: Work) -> Bool {
  @board.puzzle == earlier.board.puzzle
    and @steps.size >= earlier.steps.size
    and (every at in 0..earlier.steps.size { @steps[at] == earlier.steps[at] })
    and every square: Square {
      if @board.has(square) and is_settled(earlier.board, square) {
        @tracks(square, earlier.steps.size)
      }
    }
}

fn Work.record(edit self, step: Deduction) {
  claim @keeps_track_of(old self)
  claim @board.puzzle == old @board.puzzle
  claim every string: Loop {
    if (old @board).allows(string) and step.is_true_of(string) {
      succeeds and @board.allows(string)
    }
  }

  found = @board.mark(step.square, step.way)
  if found == step.mark { return }
  if found != :unknown { fail Contradiction {} }
  spec before = @board
  @board.set(step.square, step.way, step.mark)
  prove every square: Square {
    if @board.has(square) and is_settled(before, square) {
      is_settled(@board, square) or is_near(@board.puzzle, step, square)
    }
  } by {
    stuck.stays_settled(before, @board, step, square)
  }

  @steps.push(step)
}

// Makes every direct deduction at one square.
fn Work.examine(edit self, square: Square) {
  claim @keeps_answers_of(old self)
  claim if fails { (old self).has_no_answer() }
  claim if succeeds { @keeps_track_of(old self) and is_settled(@board, square) }

  while direct.deduce(@board, square) is some(step) { @record(step) }
}

// Looks wherever a new mark may matter: at both of its squares, the pearls beside them, and the
// ends of its strand.
fn Work.look_around(edit self, step: Deduction) {
  claim @keeps_answers_of(old self)
  claim if fails { (old self).has_no_answer() }
  claim if succeeds { @keeps_track_of(old self) }
  claim if succeeds {
    every square: Square {
      if @board.has(square) and is_near(@board.puzzle, step, square) {
        @tracks(square, (old @steps).size)
      }
    }
  }

  for square in [step.square, step.square.step(step.way)] {
    @examine(square)
    for way in Direction.all {
      if @board.puzzle.pearl(square.step(way)) is not none { @examine(square.step(way)) }
    }
  }

  if step.mark == :string and strands.deduce(@board, step.square, step.way) is some(next) {
    @record(next)
  }
}

// Draws the easy consequences of the steps from position `first` on, nearest first. If `reach` is
// given, it stops once there are more steps than that.
fn Work.follow(edit self, first: Size, reach: Size? = none) {
  claim @keeps_answers_of(old self)
  claim if fails { (old self).has_no_answer() }
  claim if succeeds and reach is none and (old self).tracks_all(first) { is_all_settled(@board) }

  var next = first
  while next < @steps.size {
    invariant if (old self).tracks_all(first) { @tracks_all(next) }

    if reach is some(most) and @steps.size > most { return }
    @look_around(@steps[next])
    next += 1
  }
}

// Returns the loop on the board, once it's closed and satisfies every pearl.
pub fn Work.answer(self) -> Loop? {
  claim if result is some(found) { rules.is_answer(@board.puzzle, found) }
  claim every other: Loop {
    if result is some(found) and @board.allows(other) { rules.is_same_loop(other, found) }
  }

  start = try @board.puzzle.pearl_outside([])
  way = try Direction.all.first_where(way => @board.is_string(start, way))
  squares = strands.trace_from(@board, start, way)
  closing = try start.way_to(squares[squares.size - 1])
  if not @board.is_string(start, closing) { return none }
  string = try Loop.of(@board.puzzle.extent(), squares)
  prove every other: Loop {
    if @board.allows(other) { rules.is_same_loop(other, string) }
  } by {
    rules.links_run_both_ways(other, start, closing)
    rules.holds_no_other_loop(other, string)
  }

  if @board.puzzle.accepts(string) { string } else { none }
}

// Guesses a mark on a copy of the board. If that's contradicted within `reach` marks, it returns
// how many it took.
fn refute(board: Board, square: Square, way: Direction, mark: Mark, reach: Size) -> Size? {
  // No guess is tried while a pattern, or the rule for a square or a pearl, has more to say.
  proved require is_all_settled(board) and has_used_every_pattern(board)
  claim if result is some(marks) { marks <= reach }
  claim every string: Loop {
    if result is not none and board.allows(string) {
      not boards.is_right(mark, string, square, way)
    }
  }

  // A step has to name a technique, but a trial's steps are only counted, so the label is never
  // read. `best_guess` calls the guess short or long once it knows the count.
  var trial = Work { board }
  {
    trial.record(Deduction(:long_guess, square, way, mark))
    trial.follow(0, reach)
  } catch Contradiction(_) {
    if trial.steps.size <= reach { return trial.steps.size }
  }

  none
}

// Guessing the opposite of the step is contradicted within this many marks.
spec fn is_forced_within(board: Board, step: Deduction, most: Int) -> Bool {
  opposite = if step.mark == :string { Mark.gap } else { Mark.string }
  any reach: Size {
    refute(board, step.square, step.way, opposite, reach) is some(marks) and marks <= most
  }
}

// The numbers are README.md's, and aren't taken from the constants, so that those can't drift.
spec fn is_fair_guess(board: Board, step: Deduction) -> Bool {
  match step.technique {
    :short_guess => is_forced_within(board, step, 8)
    :long_guess => is_forced_within(board, step, 40)
    else => false
  }
}

// Neither guess is contradicted within `reach` marks, on any open link to the east or the south.
// Every link is one of those for one of its squares.
spec fn resists_guesses_at(board: Board, square: Square, reach: Size) -> Bool {
  every way in [Direction.east, Direction.south] {
    if board.mark(square, way) == :unknown {
      refute(board, square, way, :string, reach) is none
        and refute(board, square, way, :gap, reach) is none
    }
  }
}

spec fn resists_guesses(board: Board, reach: Size) -> Bool {
  every square: Square {
    if board.has(square) { resists_guesses_at(board, square, reach) }
  }
}

// No pattern or guess that this grade allows is left.
spec fn is_beyond(board: Board, grade: Grade) -> Bool {
  match grade {
    :easy => true
    :medium => has_used_every_pattern(board) and resists_guesses(board, 8)
    :hard => has_used_every_pattern(board) and resists_guesses(board, 40)
  }
}

// Deduces from the first short guess that fails, or else from the shortest long one.
fn best_guess(board: Board, reach: Size) -> Deduction? {
  proved require is_all_settled(board) and has_used_every_pattern(board) and reach <= 40
  claim if result is some(step) { step.follows_from(board) and is_fair_guess(board, step) }
  claim if result is some(step) and reach <= 8 { step.technique == :short_guess }
  claim if result is none { resists_guesses(board, reach) }

  var best: Deduction? = none, longest = reach
  squares = board.puzzle.extent().squares()
  for at, square in squares {
    invariant if best is none {
      longest == reach and every done in squares[..at] { resists_guesses_at(board, done, reach) }
    }

    invariant if best is some(step) { step.follows_from(board) and is_fair_guess(board, step) }

    for way in [Direction.east, Direction.south] {
      if board.mark(square, way) != :unknown { continue }
      for (guess, opposite) in [(Mark.string, Mark.gap), (Mark.gap, Mark.string)] {
        length = refute(board, square, way, guess, longest) else continue
        if length <= short_reach { return Deduction(:short_guess, square, way, opposite) }
        best = Deduction(:long_guess, square, way, opposite)
        longest = length - 1
      }
    }
  }

  best
}

// Finds the easiest way on, for when the easy deductions have run out.
fn unstick(board: Board, limit: Grade) -> Deduction? {
  proved require is_all_settled(board)
  claim if result is some(step) { step.follows_from(board) and limit.allows(step.technique) }
  claim if result is some(step) {
    stuck.shows_pattern(board.puzzle, step.technique, step.square, step.way)
      or is_fair_guess(board, step)
  }

  claim if result is none { is_beyond(board, limit) }

  match limit {
    :easy => none
    :medium => patterns.find(board) else best_guess(board, short_reach)
    :hard => patterns.find(board) else best_guess(board, long_reach)
  }
}

// Deduces all that it can with techniques up to `limit`, and only uses a harder one when the easier
// ones are stuck. It only fails if the puzzle has no answer.
pub fn work_on(puzzle: Puzzle, limit: Grade) -> Work {
  claim if succeeds { result.board.puzzle == puzzle }
  claim if succeeds { is_all_settled(result.board) }
  claim if succeeds and result.answer() is none { is_beyond(result.board, limit) }
  claim every string: Loop {
    if rules.is_answer(puzzle, string) { succeeds and result.board.allows(string) }
  }

  var work = Work { board: Board(puzzle) }
  squares = puzzle.extent().squares()
  for at, square in squares {
    invariant every done in squares[..at] { work.tracks(done, 0) }

    work.examine(square)
  }

  work.follow(0)
  while work.answer() is none and unstick(work.board, limit) is some(step) {
    invariant is_all_settled(work.board)

    first = work.steps.size
    work.record(step)
    work.follow(first)
  }

  work
}

// A puzzle, its answer, and the deductions that lead there.
pub type Solved {
  pub readonly puzzle: Puzzle,
  pub readonly answer: Loop,
  pub readonly steps: List<Deduction>,
}
  // Exactly one loop satisfies all the pearls.
  claim rules.is_answer(@puzzle, @answer)
  claim every other: Loop {
    if rules.is_answer(@puzzle, other) { rules.is_same_loop(other, @answer) }
  }

// Returns none unless techniques up to `limit` force an answer.
pub fn solve(puzzle: Puzzle, limit: Grade) -> Solved? {
  // However the steps are labeled, it doesn't even try a guess for an easy puzzle.
  claim if limit == :easy { refute never called }

  claim if result is some(solved) { solved.puzzle == puzzle }

  // It gives up just where `work_on` does, and lists its steps, so that `work_on`'s claims cover
  // the grade, and each pearl that's kept because the solver can't finish without it.
  claim (result is none)
    == (work_on(puzzle, limit) fails or work_on(puzzle, limit).answer() is none)
  claim if result is some(solved) { solved.steps == work_on(puzzle, limit).steps }

  work = work_on(puzzle, limit) catch Contradiction(_) { return none }
  Solved { puzzle, answer: try work.answer(), steps: work.steps }
}

pub fn Solved.grade(self) -> Grade {
  claim every step in @steps { result.allows(step.technique) }
  claim result == :easy or any step in @steps { step.technique.grade == result }
  claim if result == :easy {
    every step in @steps { not step.technique.is_guess() }
  }

  if @steps.any(step => step.technique.grade == :hard) { return :hard }
  if @steps.any(step => step.technique.grade == :medium) { :medium } else { :easy }
}
