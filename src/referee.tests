// A slow, plain judge of deductions, written from README.md's table of grades. It shares no
// reasoning with the solver. It only knows what it means to break each rule, and a deduction is
// right if the opposite mark would break the rule that it names.
import ./boards { Mark }
import ./deductions { Deduction, Technique }
import ./grid { Direction, Grid, Square }
import ./puzzles { Pearl, Puzzle }

// A puzzle with pencil marks. `links` has twice the puzzle's size, so that each link has a cell of
// its own, between those of its squares.
pub type Sheet { puzzle: Puzzle, links: Grid<Mark> }

pub fn Sheet.new(puzzle: Puzzle) -> Sheet {
  extent = puzzle.extent()
  doubled = grid.Extent { width: 2 * extent.width - 1, height: 2 * extent.height - 1 }
  Sheet { puzzle, links: grid.filled(doubled, Mark.unknown) }
}

fn cell(square: Square, way: Direction) -> Square {
  Square { x: 2 * square.x + way.dx, y: 2 * square.y + way.dy }
}

fn Sheet.mark(self, square: Square, way: Direction) -> Mark {
  link = cell(square, way)
  if @links.extent.has(link) { @links.at(link) } else { :gap }
}

// Pencils in a deduction, which has to be news.
pub fn Sheet.write(edit self, step: Deduction) {
  expect @mark(step.square, step.way) == :unknown
  @links.put(cell(step.square, step.way), step.mark)
}

fn Sheet.sides(self, square: Square, mark: Mark) -> Int {
  Direction.all.count(way => @mark(square, way) == mark)
}

fn Sheet.holds(self, square: Square, pearl: Pearl) -> Bool { @puzzle.pearl(square) == pearl }

// Says whether the marks let the string leave a square by these two ways and no other.
fn Sheet.admits(self, square: Square, one: Direction, other: Direction) -> Bool {
  Direction.all.all(way => {
    @mark(square, way) != if way == one or way == other { Mark.gap } else { Mark.string }
  })
}

// These two ask about the square that the string comes to when it leaves `from` by `way`.
fn Sheet.may_go_on(self, from: Square, way: Direction) -> Bool {
  @admits(from.step(way), way.back(), way)
}

fn Sheet.may_turn(self, from: Square, way: Direction) -> Bool {
  @admits(from.step(way), way.back(), way.left())
    or @admits(from.step(way), way.back(), way.right())
}

// Lists the squares of the closed ring that leaves `start` by `way`, if there is one.
fn Sheet.ring(self, start: Square, way: Direction) -> List<Square>? {
  var squares: List<Square> = [start], here = start.step(way), heading = way
  while here != start {
    if @sides(here, :string) != 2 { return none }
    squares.push(here)
    heading =
      try Direction.all.first_where(on => on != heading.back() and @mark(here, on) == :string)
    here = here.step(heading)
  }

  squares
}

// Says whether string that leaves a square by `way` breaks a rule.
fn Sheet.string_breaks(self, rule: Technique, square: Square, way: Direction) -> Bool {
  ahead = square.step(way)
  match rule {
    :no_branch => @sides(square, :string) > 2
    :no_dead_end => @sides(square, :gap) == 3
    :white_straight => @holds(square, :white) and not @admits(square, way, way.back())
    :white_turn =>
      @holds(square, :white) and not @may_turn(square, way) and not @may_turn(square, way.back())
    :black_turn => @holds(square, :black)
      and not @admits(square, way, way.left())
      and not @admits(square, way, way.right())
    :black_straight => @holds(square, :black) and not @may_go_on(square, way)
    :early_loop =>
      @ring(square, way) is some(ring) and @puzzle.pearl_squares().any(pearl => not ring.has(pearl))
    :three_whites => [square.step(way.back()), square, ahead].all(each => @holds(each, :white))
    :two_blacks => @holds(square, :black) and @holds(ahead, :black)
    :black_between_whites => @holds(square, :black)
      and @holds(ahead.step(way.left()), :white)
      and @holds(ahead.step(way.right()), :white)
    :short_guess | :long_guess => false
  }
}

fn Sheet.breaks_at(self, rule: Technique, square: Square) -> Bool {
  // A pearl needs the string even if none has reached it yet.
  is_shut_out = match rule {
    :white_straight =>
      @holds(square, :white) and not Direction.all.any(way => @admits(square, way, way.back()))
    :black_turn =>
      @holds(square, :black) and not Direction.all.any(way => @admits(square, way, way.right()))
    else => false
  }

  is_shut_out
    or Direction.all.any(way => @mark(square, way) == :string and @string_breaks(rule, square, way))
}

// No rule sees further than the squares beside a pearl, so a link can only break one at its own two
// squares, or at a pearl beside them.
fn Sheet.breaks_near(self, rules: [Technique], square: Square, way: Direction) -> Bool {
  var near: List<Square> = [square, square.step(way)]
  for end in [square, square.step(way)] {
    for side in Direction.all {
      if @puzzle.pearl(end.step(side)) is not none { near.push_unique(end.step(side)) }
    }
  }

  near.any(place => rules.any(rule => @breaks_at(rule, place)))
}

// Says whether this mark would break one of the rules, and leaves the sheet as it was.
fn Sheet.forbids(
  edit self,
  rules: [Technique],
  square: Square,
  way: Direction,
  mark: Mark,
) -> Bool {
  expect @mark(square, way) == :unknown
  @links.put(cell(square, way), mark)
  is_broken = @breaks_near(rules, square, way)
  @links.put(cell(square, way), :unknown)
  is_broken
}

pub fn opposite(mark: Mark) -> Mark {
  if mark == :string { :gap } else { :string }
}

// Says whether the step follows from the marks so far, for the reason that it gives.
pub fn Sheet.justifies(edit self, step: Deduction) -> Bool {
  @forbids([step.technique], step.square, step.way, opposite(step.mark))
}

// These lists repeat README.md on purpose, so that a technique can't be regraded unnoticed.
pub const easy_rules: List<Technique> = [
  :no_branch,
  :no_dead_end,
  :white_straight,
  :white_turn,
  :black_turn,
  :black_straight,
  :early_loop,
]

pub const pattern_rules: List<Technique> = [:three_whites, :two_blacks, :black_between_whites]

// Pencils in a guess, and then marks that each have to follow by an easy rule. Says whether they
// come to break one.
pub fn Sheet.is_contradicted_by(edit self, chain: [Deduction]) -> Bool {
  for at, step in chain {
    if at > 0 { expect easy_rules.has(step.technique) and @justifies(step) }
    @write(step)
    if @breaks_near(easy_rules, step.square, step.way) { return true }
  }

  false
}

// Says whether the string is closed, with every pearl on it.
pub fn Sheet.is_finished(self) -> Bool {
  pearls = @puzzle.pearl_squares()
  start = pearls.first() else return false
  Direction.all.any(way => {
    @mark(start, way) == :string
      and @ring(start, way) is some(ring)
      and pearls.all(pearl => ring.has(pearl))
  })
}

// Returns what these rules say about an open link, if anything.
fn Sheet.decide(edit self, rules: [Technique], square: Square, way: Direction) -> Deduction? {
  for mark in [Mark.string, Mark.gap] {
    if not @forbids(rules, square, way, opposite(mark)) { continue }
    for rule in rules {
      if @justifies(Deduction(rule, square, way, mark)) {
        return Deduction(rule, square, way, mark)
      }
    }
  }

  none
}

// Returns a deduction that these rules allow and the sheet doesn't show yet.
pub fn Sheet.next_deduction(edit self, rules: [Technique]) -> Deduction? {
  for (square, way) in @open_links() {
    if @decide(rules, square, way) is some(step) { return step }
  }

  none
}

pub fn Sheet.open_links(self) -> List<(Square, Direction)> {
  var links = List<(Square, Direction)>()
  for square in @puzzle.extent().squares() {
    for way in [Direction.east, Direction.south] {
      if @mark(square, way) == :unknown { links.push((square, way)) }
    }
  }

  links
}

// Solves a puzzle with these rules alone, as far as they go.
pub fn can_solve(puzzle: Puzzle, rules: [Technique]) -> Bool {
  var sheet = Sheet(puzzle)
  loop {
    open = sheet.open_links()
    for (square, way) in open {
      if sheet.decide(rules, square, way) is some(step) { sheet.write(step) }
    }

    if sheet.open_links() == open { return sheet.is_finished() }
  }
}
