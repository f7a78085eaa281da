// The words and grids on a book's page, in black and gray, and in hundredths of a millimeter.
import markup
import ./grid_drawing { flat_pearls, rulings, string_path }
import ./layouts { Area }
import ./loops { Loop }
import ./puzzles { Puzzle }

// A point is 35.3 of these units, so the smallest is 9 points.
pub table Font | size: Int | weight: Str | style: Str {
  title        | 1200      | "normal"    | "italic"
  heading      | 500       | "bold"      | "normal"
  number       | 420       | "bold"      | "normal"
  body         | 420       | "normal"    | "normal"
  small        | 320       | "normal"    | "normal"
}

pub type Anchor = start | middle | end

// `y` is the line that the letters stand on.
pub fn words(text: Str, font: Font, anchor: Anchor, x: Int, y: Int) -> Html {
  """
    <text x="{x}" y="{y}" font-size="{font.size}" font-weight="{font.weight}" font-style="{font.style}" text-anchor="{anchor.name}">{text}</text>

    """
}

fn string_line(string: Loop, side: Int) -> Html {
  """
    <path d="{string_path(string, side)}" fill="none" stroke="black" stroke-width="{side / 9}" stroke-linejoin="round"/>

    """
}

// Fills the frame with the puzzle. The pearls are drawn last, so that a white one hides the string.
pub fn diagram(puzzle: Puzzle, string: Loop?, frame: Area) -> Html {
  side = frame.width / puzzle.extent().width
  line: Html = if string is some(drawn) { string_line(drawn, side) } else { "" }
  """
    <g transform="translate({frame.left} {frame.top})">
    <path d="{rulings(puzzle.extent(), side)}" fill="none" stroke="#999999" stroke-width="15"/>
    <rect width="{frame.width}" height="{frame.height}" fill="none" stroke="#555555" stroke-width="35"/>
    {line}{flat_pearls(puzzle, side)}</g>

    """
}
