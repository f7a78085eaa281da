// Draws a puzzle as an SVG file of its own, and its answer as a necklace on velvet.
import markup
import sha256
import ./grid { Extent }
import ./grid_drawing { Disc, flat_pearls, rulings, string_path }
import ./loops { Loop }
import ./puzzles { Pearl, Puzzle }

// These lengths are in pixels.
const cell = 48
const margin = 40
const heading = 84
const least_width = 400  // A narrow grid still needs room for its caption.

fn page_width(extent: Extent) -> Int { max(extent.width * cell + 2 * margin, least_width) }

fn page(extent: Extent, caption: Str, paper: Str, ink: Str, drawing: Html) -> Text {
  width = page_width(extent)
  height = heading + extent.height * cell + margin
  svg: Html = """
    <svg xmlns="http://www.w3.org/2000/svg" width="{width}" height="{height}" viewBox="0 0 {width} {height}">
    <title>A String of Pearls: {caption}</title>
    <rect width="{width}" height="{height}" fill="{paper}"/>
    <g font-family="Georgia, serif" text-anchor="middle" fill="{ink}">
    <text x="{width / 2}" y="40" font-size="22" font-style="italic">A String of Pearls</text>
    <text x="{width / 2}" y="63" font-size="13">{caption}</text>
    </g>
    <g transform="translate({(width - extent.width * cell) / 2} {heading})">
    {drawing}</g>
    </svg>

    """
  svg.text()
}

fn grid_lines(extent: Extent, line: Str, frame: Str) -> Html {
  width = extent.width * cell
  height = extent.height * cell
  """
    <path d="{rulings(extent, cell)}" fill="none" stroke="{line}"/>
    <rect width="{width}" height="{height}" fill="none" stroke="{frame}" stroke-width="2.5"/>

    """
}

// Flat black and white, so that it prints well and takes a pencil.
pub fn puzzle_svg(puzzle: Puzzle, caption: Str) -> Text {
  lines = grid_lines(puzzle.extent(), "#a8a8a8", "black")
  drawing: Html = "{lines}{flat_pearls(puzzle, cell)}"
  page(puzzle.extent(), caption, "white", "black", drawing)
}

const gold = "#e3b95a"
const shadow = "#2e0813"
const corner_radius = 14

fn luster(suffix: Int) -> Html {
  """
    <defs>
    <radialGradient id="white-{suffix}" cx="0.42" cy="0.4" r="0.62" fx="0.33" fy="0.28">
    <stop offset="0.1" stop-color="#ffffff"/><stop offset="0.4" stop-color="#f6eee4"/>
    <stop offset="0.8" stop-color="#c9b6b4"/><stop offset="1" stop-color="#efdcdc"/>
    </radialGradient>
    <radialGradient id="black-{suffix}" cx="0.42" cy="0.4" r="0.62" fx="0.33" fy="0.28">
    <stop offset="0.04" stop-color="#f0f8f6"/><stop offset="0.25" stop-color="#587072"/>
    <stop offset="0.72" stop-color="#0e1218"/><stop offset="1" stop-color="#4c5670"/>
    </radialGradient>
    </defs>

    """
}

// The bends are rounded, so that the string looks laid down.
fn thread_path(string: Loop) -> Text { string_path(string, cell, corner_radius) }

// A gold thread with its shadow. The small beads are dashes of no length with round ends.
fn chain(string: Loop, suffix: Int) -> Html {
  path = thread_path(string)
  """
    <defs><path id="string-{suffix}" d="{path}" pathLength="{string.squares.size * cell}"/></defs>
    <g fill="none" stroke-linecap="round">
    <use href="#string-{suffix}" x="1.5" y="2.5" stroke="{shadow}" stroke-width="7" opacity="0.5"/>
    <use href="#string-{suffix}" stroke="{gold}" stroke-width="2"/>
    <g stroke-dasharray="0 8">
    <use href="#string-{suffix}" stroke="#9a6c1e" stroke-width="7"/>
    <use href="#string-{suffix}" x="-0.4" y="-0.5" stroke="{gold}" stroke-width="5.2"/>
    <use href="#string-{suffix}" x="-1" y="-1.2" stroke="#fff6d8" stroke-width="2"/>
    </g>
    </g>

    """
}

fn lustrous_pearl(pearl: Pearl, disc: Disc, suffix: Int) -> Html {
  Disc { x, y, radius } = disc
  """
    <circle cx="{x + 2}" cy="{y + 3}" r="{radius}" fill="{shadow}" opacity="0.5"/>
    <circle cx="{x}" cy="{y}" r="{radius}" fill="url(#{pearl.name}-{suffix})"/>

    """
}

// Pictures that are pasted into one web page share its ids, so each of a necklace's ends in this
// number. It's a hash, since the same necklace always has to be the same text.
fn id_suffix(answer: Loop, caption: Str) -> Int {
  hash = sha256.sha256(caption + thread_path(answer))

  // Dropping a bit makes the other 63 fit in an Int, with no minus sign.
  Int((hash.be64(0) else panic("a hash has 32 bytes")) >> 1)
}

pub fn necklace_svg(puzzle: Puzzle, answer: Loop, caption: Str) -> Text {
  suffix = id_suffix(answer, caption)
  pearls = grid_drawing.pearls(puzzle, cell, (pearl, disc) => lustrous_pearl(pearl, disc, suffix))
  lines = grid_lines(puzzle.extent(), "#8a3049", "#a9605c")
  drawing: Html = "{luster(suffix)}{lines}{chain(answer, suffix)}{pearls}"
  page(puzzle.extent(), caption, "#761f38", "#f3dca4", drawing)
}
