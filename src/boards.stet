// A puzzle with a solver's pencil marks on it.
import ./grid { Direction, Grid, Square }
import ./loops { Loop }
import ./puzzles { Pearl, Puzzle }
import ./rules

// What's known about the link between two neighboring squares.
pub type Mark = unknown | string | gap

// Each square holds the marks on its four sides, so a link is marked from both of its ends.
pub type Board { pub readonly puzzle: Puzzle, marks: Grid<[Mark; 4]> }
  claim @marks.extent == @puzzle.extent()

pub spec fn is_right(mark: Mark, string: Loop, square: Square, way: Direction) -> Bool {
  mark == :unknown or (mark == :string) == rules.leaves(string, square, way)
}

// The string is an answer to the puzzle, and every mark agrees with it.
pub spec fn Board.allows(self, string: Loop) -> Bool {
  rules.is_answer(@puzzle, string) and every square: Square {
    every way: Direction { is_right(@mark(square, way), string, square, way) }
  }
}

pub fn Board.new(puzzle: Puzzle) -> Board {
  claim result.puzzle == puzzle
  claim every string: Loop { result.allows(string) == rules.is_answer(puzzle, string) }

  Board { puzzle, marks: grid.filled(puzzle.extent(), [Mark.unknown; 4]) }
}

pub fn Board.has(self, square: Square) -> Bool { @marks.extent.has(square) }

// A link that leaves the grid is always a gap.
pub fn Board.mark(self, square: Square, way: Direction) -> Mark {
  if @has(square) and @has(square.step(way)) { @marks.at(square)[Int(way)] } else { :gap }
}

pub fn Board.is_string(self, square: Square, way: Direction) -> Bool {
  @mark(square, way) == :string
}

pub fn Board.is_gap(self, square: Square, way: Direction) -> Bool { @mark(square, way) == :gap }
pub fn Board.holds(self, square: Square, pearl: Pearl) -> Bool { @puzzle.pearl(square) == pearl }

pub spec fn Board.agrees_at(self, other: Board, square: Square) -> Bool {
  every way: Direction { @mark(square, way) == other.mark(square, way) }
}

pub fn Board.set(edit self, square: Square, way: Direction, mark: Mark) {
  require @mark(square, way) == :unknown
  claim @puzzle == old @puzzle
  claim every other: Square {
    if @has(other) and other != square and other != square.step(way) { @agrees_at(old self, other) }
  }

  claim every string: Loop {
    if (old self).allows(string) and is_right(mark, string, square, way) { @allows(string) }
  } by {
    rules.links_run_both_ways(string, square, way)
  }

  set_side(edit @marks, square, way, mark)
  set_side(edit @marks, square.step(way), way.back(), mark)
}

fn set_side(edit marks: Grid<[Mark; 4]>, square: Square, way: Direction, mark: Mark) {
  var sides = marks.at(square)
  sides[Int(way)] = mark
  marks.put(square, sides)
}

// Counts the sides of a square, apart from `way`, that have this mark.
pub fn Board.count_others(self, square: Square, way: Direction, mark: Mark) -> Int {
  Int(@mark(square, way.left()) == mark)
    + Int(@mark(square, way.back()) == mark)
    + Int(@mark(square, way.right()) == mark)
}
