// The ways to share a page among grids, and how large each grid is then drawn.
import ./grid { Extent }
import ./sections { Printable }

// Lengths on paper are in hundredths of a millimeter.
pub const mm = 100

pub table Paper | width: Int | height: Int {
  a4            | 21000      | 29700
  letter        | 21590      | 27940
}

// `widest` and `tallest` are in squares, and `label_height` is the room for words above a grid.
pub table Layout | columns: Int | rows: Int | widest: Int | tallest: Int | label_height: Int {
  six_puzzles    | 2            | 3         | 12          | 9            | 11 * mm
  four_puzzles   | 2            | 2         | 12          | 15           | 11 * mm
  two_puzzles    | 1            | 2         | 25          | 15           | 11 * mm
  one_puzzle     | 1            | 1         | 25          | 32           | 11 * mm
  twelve_answers | 3            | 4         | 15          | 15           | 7 * mm
  four_answers   | 2            | 2         | 25          | 32           | 7 * mm
}

pub fn Layout.capacity(self) -> Int { @columns * @rows }

pub fn Layout.fits(self, extent: Extent) -> Bool {
  extent.width <= @widest and extent.height <= @tallest
}

pub fn for_puzzle(extent: Printable) -> Layout {
  claim result.fits(extent)
  claim result is :six_puzzles | :four_puzzles | :two_puzzles | :one_puzzle

  [Layout.six_puzzles, :four_puzzles, :two_puzzles].first_where(layout => layout.fits(extent))
    else :one_puzzle
}

pub fn for_answers(extents: [Printable]) -> Layout {
  claim every extent in extents { result.fits(extent) }
  claim result is :twelve_answers | :four_answers

  is_small = extents.all(extent => Layout.twelve_answers.fits(extent))
  if is_small { :twelve_answers } else { :four_answers }
}

// It's a little over 12 mm, to allow for the width of a line and for the staples.
pub const margin = 13 * mm
const gutter = 6 * mm
const footer = 8 * mm  // This holds the page's number.

pub data Area { left: Int, top: Int, width: Int, height: Int }

pub fn Area.right(self) -> Int { @left + @width }
pub fn Area.bottom(self) -> Int { @top + @height }
pub fn Area.middle(self) -> Int { @left + @width / 2 }

// Returns the share of a page that holds one grid and its label. Slots count across, and then down.
pub fn Layout.room(self, paper: Paper, slot: Size) -> Area {
  require slot < @capacity()
  claim result.left >= 1200 and result.right() <= paper.width - 1200
  claim result.top >= 1200 and result.bottom() <= paper.height - 1200

  across = (paper.width - 2 * margin + gutter) / @columns
  down = (paper.height - 2 * margin - footer + gutter) / @rows
  Area {
    left: margin + slot % @columns * across,
    top: margin + slot / @columns * down,
    width: across - gutter,
    height: down - gutter,
  }
}

// A later slot is beside an earlier one or below it, so no two overlap.
pub proof fn rooms_read_in_order(layout: Layout, paper: Paper, earlier: Size, later: Size) {
  require earlier < later < layout.capacity()

  spec first = layout.room(paper, earlier)
  spec second = layout.room(paper, later)
  claim (first.top == second.top and first.right() < second.left) or first.bottom() < second.top
}

// Returns where a grid goes in its room: below the label, centered, and as large as it can be.
pub fn Layout.frame(self, paper: Paper, slot: Size, extent: Printable) -> Area {
  require slot < @capacity(), @fits(extent)

  spec own = @room(paper, slot)
  claim own.left <= result.left and result.right() <= own.right()
  claim own.top + @label_height <= result.top and result.bottom() <= own.bottom()

  // The squares are square, and large enough to take a pencil or, in an answer, to be read.
  spec size = result.width / extent.width
  claim result.width == size * extent.width and result.height == size * extent.height
  claim size >= if self is :twelve_answers | :four_answers { 300 } else { 700 }

  // It comes within a third of a millimeter of filling its room, one way or the other.
  claim own.width - result.width < 33 or own.height - @label_height - result.height < 33

  room = @room(paper, slot)
  side = min(room.width / extent.width, (room.height - @label_height) / extent.height)
  Area {
    left: room.left + (room.width - side * extent.width) / 2,
    top: room.top + @label_height,
    width: side * extent.width,
    height: side * extent.height,
  }
}
