// Follows the pieces of string on a board, so that none is closed before it has every pearl.
import ./boards { Board }
import ./deductions { Deduction }
import ./grid { Direction, Square }
import ./loops { Loop }
import ./rules

// Returns the way on for a string that came into a square on this heading, or none if it ends or
// branches there. Stopping at a branch keeps a walk from circling forever after a wrong guess.
fn onward(board: Board, square: Square, heading: Direction) -> Direction? {
  claim if result is some(way) { board.is_string(square, way) and way != heading.back() }

  if board.count_others(square, heading.back(), :string) != 1 { return none }
  if board.is_string(square, heading) { return heading }
  if board.is_string(square, heading.left()) { heading.left() } else { heading.right() }
}

// Lists the squares on the string that leaves `start` by `way`, until it ends or comes back.
pub fn trace_from(board: Board, start: Square, way: Direction) -> List<Square> {
  require board.is_string(start, way)
  claim result.size >= 2 and result[0] == start and result[1] == start.step(way)
  claim not result[1..].has(start)
  claim every string: Loop {
    if board.allows(string) { rules.runs_along(string, result) }
  }

  var here = start.step(way), heading = way
  var strand: List<Square> = [start, here]
  while onward(board, here, heading) is some(next) and here.step(next) != start {
    invariant strand[strand.size - 1] == here and strand[strand.size - 2].step(heading) == here
    invariant every string: Loop {
      if board.allows(string) { rules.runs_along(string, strand) }
    }

    here = here.step(next)
    heading = next
    strand.push(here)
  }

  strand
}

// Returns the last square of `trace_from` and the way back from it, without making the list.
fn far_end(board: Board, start: Square, way: Direction) -> (Square, Direction) {
  var here = start.step(way), heading = way
  while onward(board, here, heading) is some(next) and here.step(next) != start {
    here = here.step(next)
    heading = next
  }

  (here, heading.back())
}

// Looks at the strand that has this link, and keeps its ends apart if it lacks a pearl.
pub fn deduce(board: Board, square: Square, way: Direction) -> Deduction? {
  require board.is_string(square, way)
  claim if result is some(step) { step.follows_from(board) and step.technique == :early_loop }

  (end, inward) = far_end(board, square, way)
  keep_open(board, end, inward)
}

fn keep_open(board: Board, end: Square, inward: Direction) -> Deduction? {
  require board.is_string(end, inward)
  claim if result is some(step) { step.follows_from(board) and step.technique == :early_loop }

  strand = trace_from(board, end, inward)
  closing = try end.way_to(strand[strand.size - 1])
  if closing == inward or board.is_gap(end, closing) { return none }
  if board.puzzle.pearl_outside(strand) is none { return none }
  prove every string: Loop {
    if board.allows(string) { not rules.leaves(string, end, closing) }
  } by {
    rules.links_run_both_ways(string, end, closing)
    if rules.leaves(string, end, closing) { rules.ring_is_whole(string, strand) }
    if board.puzzle.pearl_outside(strand) is some(missed) { rules.never_branches(string, missed) }
  }

  Deduction(:early_loop, end, closing, :gap)
}
