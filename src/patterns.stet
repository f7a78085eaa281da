// Arrangements of pearls that a practiced solver knows by sight. Each one rules out a link.
import ./boards { Board }
import ./deductions { Deduction, Technique }
import ./grid { Direction, Square }
import ./loops { Loop }
import ./rules { at_black, at_white, leaves, links_run_both_ways, satisfies }
import ./stuck { has_used_every_pattern, shows_pattern }

// Returns the first deduction from a pattern that the board doesn't show yet.
pub fn find(board: Board) -> Deduction? {
  claim if result is some(step) { step.follows_from(board) and step.technique.grade == :medium }
  claim if result is some(step) {
    shows_pattern(board.puzzle, step.technique, step.square, step.way)
  }

  claim if result is none { has_used_every_pattern(board) }

  squares = board.puzzle.pearl_squares()
  for at, square in squares {
    invariant every done in squares[..at] { stuck.has_used_patterns_at(board, done) }

    for way in Direction.all {
      if not board.is_gap(square, way) and rules_out(board, square, way) is some(technique) {
        return Deduction(technique, square, way, :gap)
      }
    }
  }

  none
}

fn rules_out(board: Board, square: Square, way: Direction) -> Technique? {
  proved require board.has(square)
  claim if result is some(technique) { technique.grade == :medium }
  claim if result is none {
    every pattern: Technique { not shows_pattern(board.puzzle, pattern, square, way) }
  }

  claim if result is some(pattern) { shows_pattern(board.puzzle, pattern, square, way) }
  claim every string: Loop {
    if result is not none and board.allows(string) { not leaves(string, square, way) }
  } by {
    if result == :three_whites { three_whites(string, square, way) }
    if result == :two_blacks { two_blacks(string, square, way) }
    if result == :black_between_whites { black_between_whites(string, square, way) }
  }

  ahead = square.step(way)
  if board.holds(square, :white) and is_between_whites(board, square, way) { return :three_whites }
  if not board.holds(square, :black) { return none }
  if board.holds(ahead, :black) { return :two_blacks }
  if is_between_whites(board, ahead, way.left()) { :black_between_whites } else { none }
}

fn is_between_whites(board: Board, square: Square, way: Direction) -> Bool {
  board.holds(square.step(way), :white) and board.holds(square.step(way.back()), :white)
}

// Along the row, the string would go straight through both neighbors of the middle pearl.
proof fn three_whites(string: Loop, square: Square, way: Direction) {
  require satisfies(string, square, :white)
  require satisfies(string, square.step(way), :white)
  require satisfies(string, square.step(way.back()), :white)
  claim not leaves(string, square, way)

  at_white(string, square, way)
  at_white(string, square.step(way), way)
  at_white(string, square.step(way.back()), way)
}

// One pearl's arm would go straight through the other.
proof fn two_blacks(string: Loop, square: Square, way: Direction) {
  require satisfies(string, square, :black), satisfies(string, square.step(way), :black)
  claim not leaves(string, square, way)

  at_black(string, square, way)
}

// An arm between the whites would make both run beside it, and so block the pearl's other arm.
proof fn black_between_whites(string: Loop, square: Square, way: Direction) {
  require satisfies(string, square, :black)
  require satisfies(string, square.step(way).step(way.left()), :white)
  require satisfies(string, square.step(way).step(way.right()), :white)
  claim not leaves(string, square, way)

  at_black(string, square, way.left())  // The other arm goes either left or right.
  no_white_in_the_crook(string, square, way, way.left())
  no_white_in_the_crook(string, square, way, way.right())
}

proof fn no_white_in_the_crook(string: Loop, square: Square, way: Direction, side: Direction) {
  require side == way.left() or side == way.right()
  require satisfies(string, square, :black), satisfies(string, square.step(way).step(side), :white)
  claim not (leaves(string, square, way) and leaves(string, square, side))

  at_black(string, square, way)
  at_black(string, square, side)
  crook = square.step(way).step(side)
  links_run_both_ways(string, crook, side.back())
}
