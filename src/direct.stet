// Deductions that follow at a glance from the rule for one square or one pearl.
import ./boards { Board }
import ./deductions { Deduction }
import ./grid { Direction, Square }
import ./loops { Loop }
import ./rules
import ./stuck

// Returns a deduction that the board doesn't show yet. If the board has the opposite mark there,
// that's a contradiction.
pub fn deduce(board: Board, square: Square) -> Deduction? {
  require board.has(square)
  claim if result is some(step) { step.follows_from(board) and step.technique.grade == :easy }
  claim if result is none { stuck.is_settled(board, square) }

  pearl = board.puzzle.pearl(square)
  for way in Direction.all {
    by_pearl = match pearl {
      some(:white) => from_white(board, square, way)
      some(:black) => from_black(board, square, way)
      none => none
    }

    if (by_pearl else from_square(board, square, way)) is some(found) { return found }
  }

  none
}

fn from_square(board: Board, square: Square, way: Direction) -> Deduction? {
  claim every string: Loop {
    if result is some(step) and board.allows(string) { step.is_true_of(string) }
  } by {
    rules.never_branches(string, square)
  }

  strings = board.count_others(square, way, :string)
  gaps = board.count_others(square, way, :gap)
  if not board.is_gap(square, way) {
    if strings >= 2 { return Deduction(:no_branch, square, way, :gap) }
    if gaps == 3 { return Deduction(:no_dead_end, square, way, :gap) }
  }

  if strings == 1 and gaps == 2 and not board.is_string(square, way) {
    return Deduction(:no_dead_end, square, way, :string)
  }

  none
}

fn from_white(board: Board, square: Square, way: Direction) -> Deduction? {
  proved require board.holds(square, :white)
  claim every string: Loop {
    if result is some(step) and board.allows(string) { step.is_true_of(string) }
  } by {
    rules.at_white(string, square, way)
  }

  back = way.back()
  ahead = square.step(way)
  is_blocked_across = board.is_gap(square, way.left()) or board.is_gap(square, way.right())
  if (board.is_string(square, back) or is_blocked_across) and not board.is_string(square, way) {
    return Deduction(:white_straight, square, way, :string)
  }

  // If the string couldn't turn in the square behind, it would have to turn in the one ahead.
  if may_turn(board, square.step(back), back) { return none }
  if board.is_string(square, way) and not board.is_gap(ahead, way) {
    return Deduction(:white_turn, ahead, way, :gap)
  }

  if not board.is_gap(square, way) and not may_turn(board, ahead, way) {
    return Deduction(:white_turn, square, way, :gap)
  }

  none
}

// Says whether a string that came into a square on this heading would have room to turn there.
fn may_turn(board: Board, square: Square, heading: Direction) -> Bool {
  claim every string: Loop {
    if board.allows(string) and rules.turns_off(string, square, heading) { result }
  }

  not board.is_string(square, heading)
    and not (board.is_gap(square, heading.left()) and board.is_gap(square, heading.right()))
}

fn from_black(board: Board, square: Square, way: Direction) -> Deduction? {
  proved require board.holds(square, :black)
  claim every string: Loop {
    if result is some(step) and board.allows(string) { step.is_true_of(string) }
  } by {
    rules.at_black(string, square, way)
  }

  ahead = square.step(way)
  if not board.is_gap(square, way) {
    if board.is_string(square, way.back()) { return Deduction(:black_turn, square, way, :gap) }
    would_turn = board.is_string(ahead, way.left()) or board.is_string(ahead, way.right())
    if would_turn or board.is_gap(ahead, way) {
      return Deduction(:black_straight, square, way, :gap)
    }
  }

  if board.is_gap(square, way.back()) and not board.is_string(square, way) {
    return Deduction(:black_turn, square, way, :string)
  }

  if board.is_string(square, way) and not board.is_string(ahead, way) {
    return Deduction(:black_straight, ahead, way, :string)
  }

  none
}
