// What SPEC.md means by an answer. Only claims use this module, so none of it is built.
import ./grid { Direction, Square }
import ./loops { Loop }
import ./puzzles { Pearl, Puzzle }

spec fn is_step(from: Square, way: Direction, to: Square) -> Bool {
  to.x == from.x + way.dx and to.y == from.y + way.dy
}

// The string leaves a square by `way` if the square that it visits next, or the one before, is
// there.
pub spec fn leaves(string: Loop, square: Square, way: Direction) -> Bool {
  opaque

  claim if result {
    string.extent.has(square) and string.extent.has(square.step(way))
  }

  ring = string.squares
  any at in 0..ring.size {
    ring[at] == square
      and (is_step(square, way, ring[if at == ring.size - 1 { 0 } else { at + 1 }])
        or is_step(square, way, ring[if at == 0 { ring.size - 1 } else { at - 1 }]))
  }
}

pub spec fn goes_straight(string: Loop, square: Square) -> Bool {
  (leaves(string, square, :north) and leaves(string, square, :south))
    or (leaves(string, square, :east) and leaves(string, square, :west))
}

pub spec fn turns(string: Loop, square: Square) -> Bool {
  (leaves(string, square, :north) or leaves(string, square, :south))
    and (leaves(string, square, :east) or leaves(string, square, :west))
}

pub spec fn satisfies(string: Loop, square: Square, pearl: Pearl?) -> Bool {
  match pearl {
    some(:white) => goes_straight(string, square) and any way: Direction {
      leaves(string, square, way) and turns(string, square.step(way))
    }
    some(:black) => turns(string, square) and every way: Direction {
      if leaves(string, square, way) { goes_straight(string, square.step(way)) }
    }
    none => true
  }
}

pub spec fn is_answer(puzzle: Puzzle, string: Loop) -> Bool {
  string.extent == puzzle.extent()
    and every square: Square { satisfies(string, square, puzzle.pearl(square)) }
}

// Two loops are the same if they have the same links, wherever they start and whichever way they
// run.
pub spec fn is_same_loop(a: Loop, b: Loop) -> Bool {
  every square: Square {
    every way: Direction { leaves(a, square, way) == leaves(b, square, way) }
  }
}

pub proof fn links_run_both_ways(string: Loop, square: Square, way: Direction) {
  require string.extent.has(square)
  claim leaves(string, square, way) == leaves(string, square.step(way), way.back())
}

// The string has two links in each of its squares, so it never ends, branches or crosses itself.
pub proof fn never_branches(string: Loop, square: Square) {
  claim Int(leaves(string, square, :north))
      + Int(leaves(string, square, :east))
      + Int(leaves(string, square, :south))
      + Int(leaves(string, square, :west))
    == if string.squares.has(square) { 2 } else { 0 }
}

pub spec fn stays_within(string: Loop, square: Square, region: [Square]) -> Bool {
  every way: Direction {
    if leaves(string, square, way) { region.has(square.step(way)) }
  }
}

// If the string is somewhere in a region, and has no link out of it, then it's all in there.
pub proof fn is_one_piece(string: Loop, region: [Square], start: Square) {
  require string.squares.has(start), region.has(start)
  require every square in region { stays_within(string, square, region) }
  claim every square in string.squares { region.has(square) }

  ring = string.squares
  prove every at in 0..ring.size {
    if region.has(ring[at]) { region.has(ring[loops.after(ring.size, at)]) }
  }

  // Follow the string from `start` to the end of the list, and then once more from its beginning.
  if ring.find(start) is some(first) {
    prove every at in first..ring.size { region.has(ring[at]) }
    prove region.has(ring[0])
    prove every at in 0..ring.size { region.has(ring[at]) }
  }
}

// This connects the links of a square with its position in the loop, which is what the code uses.
pub proof fn links_at(string: Loop, at: Size) {
  require at < string.squares.size

  spec ring = string.squares
  claim every way: Direction {
    leaves(string, ring[at], way)
      == (ring[at].step(way) == ring[loops.after(ring.size, at)]
        or ring[at].step(way) == ring[loops.prior(ring.size, at)])
  }

  claim turns(string, ring[at]) == string.bends_at(at)
  claim goes_straight(string, ring[at]) == not string.bends_at(at)
}

// The string goes left or right in this square, and doesn't keep its heading.
pub spec fn turns_off(string: Loop, square: Square, heading: Direction) -> Bool {
  not leaves(string, square, heading)
    and (leaves(string, square, heading.left()) or leaves(string, square, heading.right()))
}

pub proof fn at_white(string: Loop, square: Square, way: Direction) {
  require satisfies(string, square, :white)
  claim leaves(string, square, way) == leaves(string, square, way.back())
  claim leaves(string, square, way) != leaves(string, square, way.left())
  claim leaves(string, square, way) != leaves(string, square, way.right())
  claim if leaves(string, square, way) {
    turns_off(string, square.step(way), way)
      or turns_off(string, square.step(way.back()), way.back())
  }

  never_branches(string, square)
  never_branches(string, square.step(way))
  never_branches(string, square.step(way.back()))
  links_run_both_ways(string, square, way)
  links_run_both_ways(string, square, way.back())
}

pub proof fn at_black(string: Loop, square: Square, way: Direction) {
  require satisfies(string, square, :black)

  spec ahead = square.step(way)
  claim leaves(string, square, way) != leaves(string, square, way.back())
  claim if leaves(string, square, way) {
    leaves(string, ahead, way)
      and not leaves(string, ahead, way.left())
      and not leaves(string, ahead, way.right())
  }

  never_branches(string, square)
  never_branches(string, ahead)
  links_run_both_ways(string, square, way)
}

pub spec fn joins(string: Loop, from: Square, to: Square) -> Bool {
  any way: Direction { leaves(string, from, way) and is_step(from, way, to) }
}

// The string runs through these squares in order, without doubling back.
pub spec fn runs_along(string: Loop, strand: [Square]) -> Bool {
  every at in 1..strand.size {
    joins(string, strand[at - 1], strand[at]) and (at == 1 or strand[at] != strand[at - 2])
  }
}

proof fn has_no_third_link(string: Loop, from: Square, square: Square, to: Square) {
  require joins(string, from, square), joins(string, square, to), from != to
  claim every way: Direction {
    leaves(string, square, way) == (is_step(square, way, from) or is_step(square, way, to))
  }

  never_branches(string, square)  // The square has two links, and these are they.
}

// A piece of the string that closes on itself is the whole string.
pub proof fn ring_is_whole(string: Loop, ring: [Square]) {
  require ring.size >= 3, runs_along(string, ring), joins(string, ring[ring.size - 1], ring[0])
  require ring[ring.size - 2] != ring[0], ring[ring.size - 1] != ring[1]
  claim every square in string.squares { ring.has(square) }

  prove every at in 0..ring.size { stays_within(string, ring[at], ring) } by {
    has_no_third_link(
      string,
      ring[if at == 0 { ring.size - 1 } else { at - 1 }],
      ring[at],
      ring[if at == ring.size - 1 { 0 } else { at + 1 }],
    )
  }

  is_one_piece(string, ring, ring[ring.size - 1])
}

// A loop that has all of another's links has no more.
pub proof fn holds_no_other_loop(outer: Loop, inner: Loop) {
  spec ring = inner.squares

  require runs_along(outer, ring), joins(outer, ring[ring.size - 1], ring[0])

  claim is_same_loop(outer, inner)

  ring_is_whole(outer, ring)
  prove every square: Square {
    every way: Direction { leaves(outer, square, way) == leaves(inner, square, way) }
  } by {
    if ring.find(square) is some(at) {
      links_at(inner, at)
      has_no_third_link(
        outer,
        ring[loops.prior(ring.size, at)],
        square,
        ring[loops.after(ring.size, at)],
      )
    }
  }
}
