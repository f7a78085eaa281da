// Makes random loops that are rich in pearl sites.
//
// A loop is kept as the outline of a patch of tiles. A tile lies between the centers of four
// squares, and is named by the top left one. Adding or removing a tile moves a bit of the loop.
import random { Rng }
import ./grid { Direction, Extent, Grid, Square }
import ./loops { Loop }
import ./puzzles

pub type Shape { tiles: Grid<Bool> }

// Grows a loop from one tile, for long enough that it can wind its way across the grid.
pub fn Shape.grown(extent: Extent, edit rng: Rng) -> Shape {
  var shape = Shape { tiles: grid.filled(extent, false) }
  shape.tiles.put(Square { x: rng.below(extent.width - 1), y: rng.below(extent.height - 1) }, true)
  shape.reshape(extent.squares(), 8 * (extent.width + extent.height), edit rng)
  shape
}

// Tries flipping tiles that touch these squares, `tries` times for each square on average. A flip
// that adds worth is kept, and each point that one loses halves its chance.
pub fn Shape.reshape(edit self, near: [Square], tries: Size, edit rng: Rng) {
  for _ in 0..tries * near.size {
    square = near[rng.below(near.size)]
    tile = Square { x: square.x - rng.below(2), y: square.y - rng.below(2) }
    if not @can_flip(tile) { continue }

    before = @worth_around(tile)
    @flip(tile)
    loss = before - @worth_around(tile)

    // Stet promises the same results in later releases for `float`, but not for `chance`.
    if loss > 0 and rng.float() >= 0.5.powi(loss) { @flip(tile) }
  }
}

fn Shape.covers(self, x: Int, y: Int) -> Bool {
  tile = Square { x, y }
  @tiles.extent.has(tile) and @tiles.at(tile)
}

fn Shape.flip(edit self, tile: Square) { @tiles.put(tile, not @tiles.at(tile)) }

const surroundings = [(0, -1), (1, -1), (1, 0), (1, 1), (0, 1), (-1, 1), (-1, 0), (-1, -1)]

// The outline stays one loop if the patch meets the tile in one unbroken arc, which has some of the
// tile's sides but not all.
fn Shape.can_flip(self, tile: Square) -> Bool {
  far_corner = Square { x: tile.x + 1, y: tile.y + 1 }
  if not @tiles.extent.has(tile) or not @tiles.extent.has(far_corner) { return false }

  var changes = 0, sides = 0, previous = @covers(tile.x - 1, tile.y - 1)
  for (dx, dy) in surroundings {
    is_covered = @covers(tile.x + dx, tile.y + dy)
    if is_covered != previous { changes += 1 }
    if is_covered and (dx == 0 or dy == 0) { sides += 1 }
    previous = is_covered
  }

  changes == 2 and 0 < sides < 4
}

// The outline runs wherever the patch is on just one side.
fn Shape.leaves(self, square: Square, way: Direction) -> Bool {
  Square { x, y } = square
  match way {
    :north => @covers(x - 1, y - 1) != @covers(x, y - 1)
    :east => @covers(x, y - 1) != @covers(x, y)
    :south => @covers(x - 1, y) != @covers(x, y)
    :west => @covers(x - 1, y - 1) != @covers(x - 1, y)
  }
}

fn Shape.bends(self, square: Square) -> Bool { @leaves(square, :north) != @leaves(square, :south) }

// Black sites seldom come up by chance, so they're worth the most.
fn Shape.worth(self, square: Square) -> Int {
  if not Direction.all.any(way => @leaves(square, way)) { return 0 }
  bends_beside = Direction.all.any(way => @leaves(square, way) and @bends(square.step(way)))
  match puzzles.pearl_for(@bends(square), bends_beside) {
    some(:black) => 5
    some(:white) => 2
    none => 1
  }
}

// Adds up the squares whose worth can change when this tile is flipped.
fn Shape.worth_around(self, tile: Square) -> Int {
  var total = 0
  for y in tile.y - 1..=tile.y + 2 {
    for x in tile.x - 1..=tile.x + 2 { total += @worth(Square { x, y }) }
  }

  total
}

pub fn Shape.outline(self) -> Loop {
  start = @tiles.extent.squares().first_where(tile => @tiles.at(tile))
    else panic("the last tile is never removed")
  var squares: List<Square> = [start], heading = Direction.east, here = start.step(:east)
  while here != start {
    squares.push(here)
    heading = Direction.all.first_where(way => way != heading.back() and @leaves(here, way))
      else panic("an outline has no ends")
    here = here.step(heading)
  }

  Loop.of(@tiles.extent, squares) else panic("a flip keeps the outline from touching itself")
}
