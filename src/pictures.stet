// Draws a puzzle for printing, and its answer as a necklace on velvet.
import markup
import ./grid { Extent, Square }
import ./puzzles { Puzzle }

// These lengths are in pixels.
const cell = 48
const margin = 40
const heading = 84
const least_width = 400  // A narrow grid still needs room for its caption.
const pearl_radius = 15

fn page_width(extent: Extent) -> Int { max(extent.width * cell + 2 * margin, least_width) }

// Positions are measured from the grid's top left corner.
fn center(square: Square) -> (Int, Int) { (square.x * cell + cell / 2, square.y * cell + cell / 2) }

fn page(extent: Extent, caption: Str, paper: Str, ink: Str, drawing: Html) -> Text {
  width = page_width(extent)
  height = heading + extent.height * cell + margin
  svg: Html = """
    <svg xmlns="http://www.w3.org/2000/svg" width="{width}" height="{height}" viewBox="0 0 {width} {height}">
    <title>A String of Pearls: {caption}</title>
    <rect width="{width}" height="{height}" fill="{paper}"/>
    <g font-family="Georgia, serif" text-anchor="middle" fill="{ink}">
    <text x="{width / 2}" y="40" font-size="22" font-style="italic">A String of Pearls</text>
    <text x="{width / 2}" y="63" font-size="13">{caption}</text>
    </g>
    <g transform="translate({(width - extent.width * cell) / 2} {heading})">
    {drawing}</g>
    </svg>

    """
  svg.text()
}

fn grid_lines(extent: Extent, line: Str, frame: Str) -> Html {
  width = extent.width * cell
  height = extent.height * cell
  var path = ""
  for x in 1..extent.width { path.add("M{x * cell} 0v{height}") }
  for y in 1..extent.height { path.add("M0 {y * cell}h{width}") }

  """
    <path d="{path}" fill="none" stroke="{line}"/>
    <rect width="{width}" height="{height}" fill="none" stroke="{frame}" stroke-width="2.5"/>

    """
}

// Flat black and white, so that it prints well and takes a pencil.
pub fn puzzle_svg(puzzle: Puzzle, caption: Str) -> Text {
  var pearls = List<Html>()
  for square in puzzle.extent().squares() {
    pearl = puzzle.pearl(square) else continue
    (x, y) = center(square)
    pearls.push("<circle cx=\"{x}\" cy=\"{y}\" r=\"{pearl_radius}\" fill=\"{pearl.name}\"/>\n")
  }

  lines = grid_lines(puzzle.extent(), "#a8a8a8", "black")
  drawing: Html = "{lines}<g stroke=\"black\" stroke-width=\"2\">\n{pearls}</g>\n"
  page(puzzle.extent(), caption, "white", "black", drawing)
}
