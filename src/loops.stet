// One closed string through the centers of squares.
import ./grid { Direction, Extent, Square }

// The positions on either side of `at`, in a list whose end is joined to its start.
pub fn after(size: Size, at: Size) -> Int {
  if at + 1 == size { 0 } else { at + 1 }
}

pub fn prior(size: Size, at: Size) -> Int {
  if at == 0 { size - 1 } else { at - 1 }
}

// `squares` is in the order in which the string visits them.
pub type Loop { pub readonly extent: Extent, pub readonly squares: List<Square> }
  claim @squares.size >= 4 and every square in @squares { @extent.has(square) }
  // It's closed: each square shares a side with the next, and the last with the first.
  claim every at, square in @squares {
    square.way_to(@squares[after(@squares.size, at)]) is not none
  }
  // It never branches or crosses itself, since it visits no square twice.
  claim every at, square in @squares { not @squares[..at].has(square) }

// Returns none unless the squares make a loop on a grid of this extent.
pub fn Loop.of(extent: Extent, take squares: List<Square>) -> Loop? {
  claim if result is some(string) { string.extent == extent and string.squares == old squares }

  if squares.size < 4 or not squares.all(square => extent.has(square)) { return none }
  var seen = grid.filled(extent, false)
  for at, square in squares {
    invariant every earlier in squares[..at] { seen.at(earlier) }

    if seen.at(square) or square.way_to(squares[after(squares.size, at)]) is none { return none }
    seen.put(square, true)
  }

  Loop { extent, squares }
}

// Says whether the string makes a corner in the square at this position.
pub fn Loop.bends_at(self, at: Size) -> Bool {
  require at < @squares.size

  from = @squares[prior(@squares.size, at)]
  to = @squares[after(@squares.size, at)]
  from.x != to.x and from.y != to.y
}
