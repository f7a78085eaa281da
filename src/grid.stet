// Squares, the directions between them, and a value for each square of a rectangle.

// North is the top of the page.
pub table Direction | dx: Int | dy: Int {
  north             | 0       | -1
  east              | 1       | 0
  south             | 0       | 1
  west              | -1      | 0
}

pub fn Direction.right(self) -> Direction {
  match self {
    :north => :east
    :east => :south
    :south => :west
    :west => :north
  }
}

pub fn Direction.back(self) -> Direction { @right().right() }
pub fn Direction.left(self) -> Direction { @back().right() }

// The top left square is (0, 0). A square may lie off the grid.
pub data Square { x: Int, y: Int }

pub fn Square.step(self, way: Direction) -> Square { Square { x: @x + way.dx, y: @y + way.dy } }

// Returns none unless the two squares share a side.
pub fn Square.way_to(self, other: Square) -> Direction? {
  Direction.all.first_where(way => @step(way) == other)
}

// This limit only keeps the arithmetic in range. Time and memory run out long before it.
pub const max_side = 1_000_000

pub type Side = Int where 2 <= it <= max_side

pub data Extent { width: Side, height: Side }

pub fn Extent.area(self) -> Size { @width * @height }

pub fn Extent.has(self, square: Square) -> Bool {
  0 <= square.x < @width and 0 <= square.y < @height
}

// Lists the squares in reading order.
pub fn Extent.squares(self) -> List<Square> {
  claim every square in result { @has(square) }
  claim every square: Square {
    if @has(square) { result.has(square) }
  } by {
    prove result[@position(square)] == square
  }

  List.filled_by(@area(), at => Square { x: at % @width, y: at / @width })
}

fn Extent.position(self, square: Square) -> Int {
  require @has(square)

  square.y * @width + square.x
}

pub type Grid<T: Plain> { pub readonly extent: Extent, cells: List<T> }
  claim @cells.size == @extent.area()

pub fn filled<T: Plain>(extent: Extent, value: T) -> Grid<T> {
  claim result.extent == extent
  claim every square: Square {
    if extent.has(square) { identical(result.at(square), value) }
  }

  Grid { extent, cells: List.filled(extent.area(), value) }
}

pub fn Grid.at(self, square: Square) -> T {
  require @extent.has(square)

  @cells[@extent.position(square)]
}

pub fn Grid.put(edit self, square: Square, value: T) {
  require @extent.has(square)
  claim @extent == old @extent
  claim every other: Square {
    if @extent.has(other) {
      identical(@at(other), if other == square { value } else { (old self).at(other) })
    }
  }

  @cells[@extent.position(square)] = value
}
