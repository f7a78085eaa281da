// Reads a book or a picture as its owner would, from nothing but what's drawn.
import ./grid { Extent, Square }
import ./puzzles { Puzzle }
import ./viewer { Color, Element, Page, Point, view }

pub fn pages_of(book: Str) -> List<Page> {
  book.split_text("<section>").list()[1..].map(rest => view(rest.cut_text("</section>").0))
}

pub data Bounds { left: F64, top: F64, right: F64, bottom: F64 }

pub fn Bounds.overlaps(self, other: Bounds) -> Bool {
  @left < other.right and other.left < @right and @top < other.bottom and other.top < @bottom
}

fn Bounds.has(self, point: Point) -> Bool { @left < point.x < @right and @top < point.y < @bottom }

// A letter is taken to be 0.6 of its size wide, or 0.7 in bold, and to hang a quarter of it below
// the line.
pub fn text_bounds(text: Element, words: Str) -> Bounds {
  Point { x, y } = text.place()
  size = text.number("font-size")
  width = size * F64(words.char_count()) * if text.get("font-weight") == "bold" { 0.7 } else { 0.6 }
  left = match text.get("text-anchor") else "start" {
    "middle" => x - width / 2.0
    "end" => x - width
    else => x
  }

  Bounds { left, top: y - size, right: left + width, bottom: y + size / 4.0 }
}

// A grid, with the words in the 12 mm above it. `string` is empty if none is drawn.
pub data Figure {
  frame: Bounds,
  side: F64,
  puzzle: Puzzle,
  string: List<Square>,
  label: List<Text>,
}

pub fn Figure.square_centered_at(self, point: Point) -> Square {
  (across, down) = ((point.x - @frame.left) / @side, (point.y - @frame.top) / @side)
  expect (across - across.floor() - 0.5).abs() < 0.01 and (down - down.floor() - 0.5).abs() < 0.01
  Square {
    x: across.floor().to_int() else panic("far off"),
    y: down.floor().to_int() else panic("far off"),
  }
}

fn on_page(path: Element, point: Point) -> Point {
  Point { x: path.place().x + point.x, y: path.place().y + point.y }
}

// The rulings have to cross the whole frame, and cut it into squares of one size.
pub fn empty_figure(rulings: Element, frame: Element) -> Figure {
  (Point { x, y }, width, height) = (frame.place(), frame.number("width"), frame.number("height"))
  columns = 1 + rulings.lines.count(((from, to)) => from.x == to.x)
  rows = 1 + rulings.lines.count(((from, to)) => from.y == to.y)
  side = width / F64(columns)
  expect height == side * F64(rows) and rulings.place() == frame.place()
  for at in 1..columns {
    expect rulings.lines.has(
      (Point { x: side * F64(at), y: 0.0 }, Point { x: side * F64(at), y: height })
    )
  }

  for at in 1..rows {
    expect rulings.lines.has(
      (Point { x: 0.0, y: side * F64(at) }, Point { x: width, y: side * F64(at) })
    )
  }

  Figure {
    frame: Bounds { left: x, top: y, right: x + width, bottom: y + height },
    side,
    puzzle: Puzzle.empty(Extent { width: columns, height: rows }),
    string: [],
    label: [],
  }
}

// Lists the squares that a path goes through. If its corners are rounded, each curve's control
// point is the center of a bend, and the string is straight between them.
pub fn Figure.squares_along(self, path: Element) -> List<Square> {
  bends = path.controls
  legs = if bends.is_empty() {
    path.lines
  } else {
    List.filled_by(bends.size, at => (bends[at], bends[(at + 1) % bends.size]))
  }

  var squares = List<Square>()
  for (from, to) in legs {
    var here = @square_centered_at(on_page(path, from))
    end = @square_centered_at(on_page(path, to))
    while here != end {
      squares.push(here)
      here = Square { x: here.x + (end.x - here.x).sign(), y: here.y + (end.y - here.y).sign() }
    }
  }

  squares
}

// A book's string is one plain dark line.
fn Figure.add_string(edit self, path: Element) {
  expect @string.is_empty() and path.controls.is_empty()
  expect Color.named(path.get("stroke") else "white").lightness() < 0.3
  @string = @squares_along(path)
}

// A pearl's color is the one that shows at its center, with all that's painted over it.
fn Figure.add_pearl(edit self, circle: Element, page: Page) {
  center = circle.place("cx", "cy")
  expect 0.25 * @side < circle.number("r") < 0.4 * @side and circle.get("stroke") == "black"
  lightness = page.color_at(center).lightness()
  expect lightness > 0.99 or lightness < 0.01
  @puzzle.put(@square_centered_at(center), if lightness > 0.5 { :white } else { :black })
}

// Lists a page's figures across, and then down. Every shape has to belong to one.
pub fn figures_on(page: Page) -> List<Figure> {
  var figures = List<Figure>()
  for at, shape in page.shapes {
    if shape.name == "rect" {
      figures.push(empty_figure(page.shapes[at - 1], shape))
    } else if shape.name == "circle" {
      figures[figures.size - 1].add_pearl(shape, page)
    } else if page.shapes.get(at + 1)?.name != "rect" {
      figures[figures.size - 1].add_string(shape)
    }
  }

  for edit figure in figures {
    middle = (figure.frame.left + figure.frame.right) / 2.0
    top = figure.frame.top
    above = Bounds { left: middle - 2000.0, top: top - 1200.0, right: middle + 2000.0, bottom: top }
    figure.label =
      page.texts.filter(((text, _)) => above.has(text.place())).map(((_, words)) => words)
  }

  figures.sorted_by(figure => (figure.frame.top, figure.frame.left))
}

// Checks that a page has the paper's size, is black and gray with text of at least 8 points, keeps
// 12 mm from the edge and has no overlaps. `foot` is the words on its lowest line.
pub fn check_page(page: Page, foot: Str, width: F64, height: F64) {
  expect page.width == width and page.height == height
  lowest = page.texts.map(((text, _)) => text.place().y).max()
  footer = page.texts.filter(((text, _)) => text.place().y == lowest)
  expect footer.sorted_by(((text, _)) => text.place().x).map(((_, words)) => words).join(" ")
    == foot

  var taken = List<Bounds>()
  for (text, words) in page.texts {
    expect text.number("font-size") >= 8.0 * 2540.0 / 72.0 and text.get("fill") is none
    taken.push(text_bounds(text, words))
  }

  for shape in page.shapes {
    for paint in [shape.get("fill") else "black", shape.get("stroke") else "none"] {
      if paint == "none" { continue }
      color = Color.named(paint)
      expect color.red == color.green and color.green == color.blue
    }

    if shape.name == "rect" {
      (Point { x, y }, edge) = (shape.place(), shape.number("stroke-width") / 2.0)
      (right, bottom) = (x + shape.number("width") + edge, y + shape.number("height") + edge)
      taken.push(Bounds { left: x - edge, top: y - edge, right, bottom })
    }
  }

  for at, bounds in taken {
    expect bounds.left >= 1200.0 and bounds.right <= width - 1200.0
    expect bounds.top >= 1200.0 and bounds.bottom <= height - 1200.0
    expect not taken[..at].any(other => other.overlaps(bounds))
  }
}
