// The parts of a grid that every picture of one has, whether it stands alone or is in a book.
// `side` is the length of a square's side, and positions are from the grid's top left corner.
import markup
import ./grid { Extent, Square }
import ./loops { Loop, after, prior }
import ./puzzles { Pearl, Puzzle }

fn center(square: Square, side: Int) -> (Int, Int) {
  (square.x * side + side / 2, square.y * side + side / 2)
}

// Returns the path of the lines between the squares.
pub fn rulings(extent: Extent, side: Int) -> Text {
  var path = ""
  for x in 1..extent.width { path.add("M{x * side} 0v{extent.height * side}") }
  for y in 1..extent.height { path.add("M0 {y * side}h{extent.width * side}") }

  path
}

// Returns the path of the string, from bend to bend. With a `corner_radius`, it rounds each bend.
pub fn string_path(string: Loop, side: Int, corner_radius: Int? = none) -> Text {
  size = string.squares.size
  var path = ""
  for at, square in string.squares {
    if not string.bends_at(at) { continue }
    (x, y) = center(square, side)
    path.add(if path.is_empty() { "M" } else { "L" })
    if corner_radius is some(radius) {
      from = toward(square, string.squares[prior(size, at)], side, radius)
      to = toward(square, string.squares[after(size, at)], side, radius)
      path.add("{from}Q{x} {y} {to}")
    } else {
      path.add("{x} {y}")
    }
  }

  path + "Z"
}

// Returns the point that's this far from a square's center, toward a neighbor.
fn toward(square: Square, neighbor: Square, side: Int, distance: Int) -> Text {
  (x, y) = center(square, side)
  "{x + (neighbor.x - square.x) * distance} {y + (neighbor.y - square.y) * distance}"
}

pub data Disc { x: Int, y: Int, radius: Int }

// Draws each pearl with `draw`, in reading order.
pub fn pearls(puzzle: Puzzle, side: Int, draw: fn(Pearl, Disc) -> Html) -> List<Html> {
  var drawn = List<Html>()
  for square in puzzle.extent().squares() {
    pearl = puzzle.pearl(square) else continue
    (x, y) = center(square, side)
    drawn.push(draw(pearl, Disc { x, y, radius: side * 5 / 16 }))
  }

  drawn
}

// Flat black and white, so that they print well.
pub fn flat_pearls(puzzle: Puzzle, side: Int) -> Html {
  circles = pearls(puzzle, side, (pearl, disc) => {
    "<circle cx=\"{disc.x}\" cy=\"{disc.y}\" r=\"{disc.radius}\" fill=\"{pearl.name}\"/>\n"
  })

  "<g stroke=\"black\" stroke-width=\"{side / 20}\">\n{circles}</g>\n"
}
