// A slow, plain solver, written from SPEC.md's words. It tries every walk, and deduces nothing.
import ./grid { Square }
import ./puzzles { Puzzle }

fn in_line(a: Square, b: Square, c: Square) -> Bool {
  a.x + c.x == 2 * b.x and a.y + c.y == 2 * b.y
}

// Tests the middle one of five squares that the string visits in a row.
fn suits(puzzle: Puzzle, run: [Square]) -> Bool {
  before = in_line(run[0], run[1], run[2])
  here = in_line(run[1], run[2], run[3])
  beyond = in_line(run[2], run[3], run[4])
  match puzzle.pearl(run[2]) {
    some(:white) => here and not (before and beyond)
    some(:black) => not here and before and beyond
    none => true
  }
}

pub fn is_answer(puzzle: Puzzle, ring: [Square]) -> Bool {
  around = ring + ring[..4]
  for at in 0..ring.size {
    if not suits(puzzle, around[at..at + 5]) { return false }
  }

  puzzle.pearl_squares().all(square => ring.has(square))
}

fn is_before(a: Square, b: Square) -> Bool { (a.y, a.x) < (b.y, b.x) }

// A walk starts at the first of its squares in reading order, and comes home from below.
fn explore(puzzle: Puzzle, edit path: List<Square>, edit found: List<List<Square>>) {
  if path.size >= 5 and not suits(puzzle, path.last_items(5)) { return }
  home = path[0]
  here = path[path.size - 1]
  if here == (Square { x: home.x, y: home.y + 1 }) {
    if is_answer(puzzle, path) { found.push(path) }
    return
  }

  for (dx, dy) in [(1, 0), (0, 1), (-1, 0), (0, -1)] {
    next = Square { x: here.x + dx, y: here.y + dy }
    if puzzle.extent().has(next) and is_before(home, next) and not path.has(next) {
      path.push(next)
      explore(puzzle, edit path, edit found)
      _ = path.pop()
    }
  }
}

// Lists each answer once, clockwise from the first of its squares in reading order.
pub fn answers(puzzle: Puzzle) -> List<List<Square>> {
  var found = List<List<Square>>()
  for y in 0..puzzle.extent().height - 1 {
    for x in 0..puzzle.extent().width - 1 {
      var path: List<Square> = [Square { x, y }, Square { x: x + 1, y }]
      explore(puzzle, edit path, edit found)
    }
  }

  found
}
