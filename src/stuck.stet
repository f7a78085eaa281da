// What it means for the easier deductions to have run out. Only claims use this module, and it
// shares no reasoning with the solver, so that a deduction can't be overlooked in both by one slip.
import ./boards { Board }
import ./deductions { Deduction, Technique }
import ./grid { Direction, Square }
import ./puzzles { Puzzle }

// These two ask about the square that the string comes to when it leaves `from` by `way`.
spec fn could_turn(board: Board, from: Square, way: Direction) -> Bool {
  next = from.step(way)
  board.mark(next, way) != :string
    and (board.mark(next, way.left()) != :gap or board.mark(next, way.right()) != :gap)
}

spec fn could_go_on(board: Board, from: Square, way: Direction) -> Bool {
  next = from.step(way)
  board.mark(next, way) != :gap
    and board.mark(next, way.left()) != :string
    and board.mark(next, way.right()) != :string
}

// As far as the marks and the square's own pearl go, the string could leave it by these two ways.
spec fn could_pass(board: Board, square: Square, one: Direction, other: Direction) -> Bool {
  fits_marks = every way: Direction {
    if way == one or way == other {
      board.mark(square, way) != :gap
    } else {
      board.mark(square, way) != :string
    }
  }

  one != other and fits_marks and match board.puzzle.pearl(square) {
    some(:white) =>
      other == one.back() and (could_turn(board, square, one) or could_turn(board, square, other))
    some(:black) =>
      other != one.back() and could_go_on(board, square, one) and could_go_on(board, square, other)
    none => true
  }
}

spec fn could_use(board: Board, square: Square, way: Direction) -> Bool {
  any other: Direction { could_pass(board, square, way, other) }
}

spec fn could_avoid(board: Board, square: Square, way: Direction) -> Bool {
  could_miss = board.puzzle.pearl(square) is none
    and every side: Direction { board.mark(square, side) != :string }
  could_miss
    or could_pass(board, square, way.left(), way.back())
    or could_pass(board, square, way.left(), way.right())
    or could_pass(board, square, way.back(), way.right())
}

// The link beyond the next square is marked, if the pearl that the string leaves decides it.
spec fn is_followed_through(board: Board, square: Square, way: Direction) -> Bool {
  beyond = board.mark(square.step(way), way)
  match board.puzzle.pearl(square) {
    some(:white) => could_turn(board, square, way.back()) or beyond == :gap
    some(:black) => beyond == :string
    none => true
  }
}

// The rule for this square and its pearl isn't broken, and has nothing more to say: each side
// that's still open could go either way.
pub spec fn is_settled(board: Board, square: Square) -> Bool {
  opaque

  every way: Direction {
    match board.mark(square, way) {
      :unknown => could_use(board, square, way) and could_avoid(board, square, way)
      :string => could_use(board, square, way) and is_followed_through(board, square, way)
      :gap => could_avoid(board, square, way)
    }
  }
}

pub spec fn is_all_settled(board: Board) -> Bool {
  every square: Square {
    if board.has(square) { is_settled(board, square) }
  }
}

// A mark only matters to its own two squares, and to the pearls beside them.
pub spec fn is_near(puzzle: Puzzle, step: Deduction, square: Square) -> Bool {
  is_within_sight(puzzle, step.square, square)
    or is_within_sight(puzzle, step.square.step(step.way), square)
}

spec fn is_within_sight(puzzle: Puzzle, end: Square, square: Square) -> Bool {
  is_beside = (square.x == end.x and (square.y == end.y - 1 or square.y == end.y + 1))
    or (square.y == end.y and (square.x == end.x - 1 or square.x == end.x + 1))
  square == end or (is_beside and puzzle.pearl(square) is not none)
}

pub proof fn stays_settled(before: Board, after: Board, step: Deduction, square: Square) {
  require before.has(step.square), before.has(square), after.puzzle == before.puzzle
  require every other: Square {
    if after.has(other) and other != step.square and other != step.square.step(step.way) {
      after.agrees_at(before, other)
    }
  }

  claim if is_settled(before, square) {
    is_settled(after, square) or is_near(before.puzzle, step, square)
  }

  if is_settled(before, square) and not is_near(before.puzzle, step, square) {
    sees_no_further(before, after, square)
  }
}

proof fn sees_no_further(before: Board, after: Board, square: Square) {
  require before.has(square), after.puzzle == before.puzzle, after.agrees_at(before, square)
  require before.puzzle.pearl(square) is none
    or every way: Direction { after.agrees_at(before, square.step(way)) }
  require is_settled(before, square)
  claim is_settled(after, square)

  prove every one: Direction {
    every other: Direction {
      could_pass(after, square, one, other) == could_pass(before, square, one, other)
    }
  }

  prove every way: Direction {
    could_use(after, square, way) == could_use(before, square, way)
  }

  prove every way: Direction {
    could_avoid(after, square, way) == could_avoid(before, square, way)
  }
}

// README.md's three patterns, each of which keeps the string from leaving `square` by `way`.
pub spec fn shows_pattern(
  puzzle: Puzzle,
  pattern: Technique,
  square: Square,
  way: Direction,
) -> Bool {
  next = square.step(way)
  match pattern {
    :three_whites => puzzle.pearl(square.step(way.back())) == :white
      and puzzle.pearl(square) == :white
      and puzzle.pearl(next) == :white
    :two_blacks => puzzle.pearl(square) == :black and puzzle.pearl(next) == :black
    :black_between_whites => puzzle.pearl(square) == :black
      and puzzle.pearl(next.step(way.left())) == :white
      and puzzle.pearl(next.step(way.right())) == :white
    else => false
  }
}

pub spec fn has_used_every_pattern(board: Board) -> Bool {
  every square: Square {
    if board.has(square) { has_used_patterns_at(board, square) }
  }
}

pub spec fn has_used_patterns_at(board: Board, square: Square) -> Bool {
  every way: Direction {
    every pattern: Technique {
      if shows_pattern(board.puzzle, pattern, square, way) { board.mark(square, way) == :gap }
    }
  }
}
