// A book's first page, which teaches the rules.
import markup
import ./page_parts { diagram, words }
import ./grid { Extent, Square }
import ./layouts { Area, Paper, mm }
import ./loops { Loop }
import ./puzzles { Pearl, Puzzle }

pub const title = "A String of Pearls"

// SVG doesn't wrap text, so these lines are broken by hand, with room for a wide font.
const goal = """
  Draw one closed string, a loop, that passes through every
  pearl. It runs from the center of a square to the center of
  the next, across or up and down, but never diagonally. It
  never branches, crosses itself or visits a square twice. It
  needn't visit every empty square, and may turn or go straight
  in those that it does.
  """

const white_rule = """
  The string goes straight through a white
  pearl, and turns in at least one of the two
  squares beside it: the one just before the
  pearl, the one just after it, or both.
  """

const black_rule = """
  The string turns on a black pearl, and goes
  straight through both squares beside it:
  the one just before the pearl, and the one
  just after it.
  """

const advice = """
  Each puzzle has exactly one answer. Its label gives the page
  of that answer. Use a pencil, and start with the pearls near
  the grid's edge, where the string has the fewest ways to go.
  """

fn paragraph(text: Str, left: Int, top: Int) -> List<Html> {
  lines = text.lines()
  List.filled_by(lines.size, at => words(lines[at], :body, :start, left, top + at * 650))
}

// Both pictures show this string, each with a pearl on one of its sites.
fn example_string() -> Loop {
  ring = [
    (1, 0),
    (2, 0),
    (2, 1),
    (3, 1),
    (3, 2),
    (3, 3),
    (2, 3),
    (1, 3),
    (0, 3),
    (0, 2),
    (1, 2),
    (1, 1),
  ]
  Loop.of(Extent { width: 4, height: 4 }, ring.map(((x, y)) => Square { x, y }))
    else panic("the example is a loop")
}

fn lesson(heading: Str, rule: Str, pearl: Pearl, square: Square, left: Int, top: Int) -> Html {
  string = example_string()
  var puzzle = Puzzle.empty(string.extent)
  puzzle.put(square, pearl)
  picture = diagram(puzzle, string, Area { left, top, width: 40 * mm, height: 40 * mm })
  beside = left + 48 * mm
  name = words(heading, :heading, :start, beside, top + 7 * mm)
  "{picture}{name}{paragraph(rule, beside, top + 15 * mm)}"
}

pub fn contents(paper: Paper) -> List<Html> {
  left = paper.width / 2 - 70 * mm
  [
    words(title, :title, :middle, paper.width / 2, 40 * mm),
    words("How to play", :heading, :start, left, 60 * mm),
    "{paragraph(goal, left, 69 * mm)}",
    lesson("White pearls", white_rule, :white, Square { x: 1, y: 3 }, left, 112 * mm),
    lesson("Black pearls", black_rule, :black, Square { x: 3, y: 3 }, left, 164 * mm),
    "{paragraph(advice, left, 220 * mm)}",
  ]
}
