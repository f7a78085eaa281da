// Arrangements of pearls that a practiced solver knows by sight. Each one rules out a link.
import ./boards { Board }
import ./deductions { Deduction, Technique }
import ./grid { Direction, Square }

// Returns the first deduction from a pattern that the board doesn't show yet.
pub fn find(board: Board) -> Deduction? {
  for square in board.puzzle.pearl_squares() {
    for way in Direction.all {
      if not board.is_gap(square, way) and rules_out(board, square, way) is some(technique) {
        return Deduction(technique, square, way, :gap)
      }
    }
  }

  none
}

fn rules_out(board: Board, square: Square, way: Direction) -> Technique? {
  ahead = square.step(way)
  if board.holds(square, :white) and is_between_whites(board, square, way) { return :three_whites }
  if not board.holds(square, :black) { return none }
  if board.holds(ahead, :black) { return :two_blacks }
  if is_between_whites(board, ahead, way.left()) { :black_between_whites } else { none }
}

fn is_between_whites(board: Board, square: Square, way: Direction) -> Bool {
  board.holds(square.step(way), :white) and board.holds(square.step(way.back()), :white)
}
