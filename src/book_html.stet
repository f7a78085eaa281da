// Draws a book as one HTML file, with a picture for each page.
import markup
import ./book_search { Entry }
import ./page_parts { diagram, words }
import ./layouts { Area, Paper, margin, mm }
import ./plans { Plan, Spot }
import ./primer

// The number and the page that it cites meet left of the middle, so the two look centered.
fn label(number: Int, citation: Str, room: Area) -> Html {
  (x, y) = (room.middle() - 10 * mm, room.top + 450)
  "{words("{number}", :number, :end, x - 2 * mm, y)}{words(citation, :small, :start, x, y)}"
}

fn puzzle_figure(number: Int, entry: Entry, spot: Spot, answer_page: Int, paper: Paper) -> Html {
  room = spot.layout.room(paper, spot.slot)
  heading = label(number, "answer on page {answer_page}", room)
  caption = words(entry.recipe.caption(), :small, :middle, room.middle(), room.top + 900)
  frame = spot.layout.frame(paper, spot.slot, entry.extent())
  "{heading}{caption}{diagram(entry.solved.puzzle, none, frame)}"
}

fn answer_figure(number: Int, entry: Entry, spot: Spot, puzzle_page: Int, paper: Paper) -> Html {
  heading = label(number, "puzzle on page {puzzle_page}", spot.layout.room(paper, spot.slot))
  frame = spot.layout.frame(paper, spot.slot, entry.extent())
  "{heading}{diagram(entry.solved.puzzle, entry.solved.answer, frame)}"
}

fn millimeters(length: Int) -> F64 { F64(length) / F64(mm) }

// The line that a page's number stands on.
fn foot(paper: Paper) -> Int { paper.height - margin - 1 * mm }

fn page(number: Int, contents: [Html], paper: Paper) -> Html {
  (width, height) = (paper.width, paper.height)
  footer = words("{number}", :body, :middle, width / 2, foot(paper))
  """
    <section>
    <svg xmlns="http://www.w3.org/2000/svg" width="{millimeters(width)}mm" height="{millimeters(height)}mm" viewBox="0 0 {width} {height}" font-family="Georgia, serif">
    {contents}{footer}</svg>
    </section>

    """
}

// With no margin of its own, a browser has nowhere to add a date or an address. A section stops a
// little short of the paper's foot, so that rounding can't spill it onto a blank page.
table paper_style(paper: Paper) -> Html {
  :a4     => "<style>@page \{ size: A4 portrait; margin: 0 } section \{ height: 295mm }</style>"
  :letter => "<style>@page \{ size: letter portrait; margin: 0 } section \{ height: 277mm }</style>"
}

const style: Html = """
  <style>
  body \{ margin: 0; background: white }
  section \{ overflow: hidden; break-inside: avoid }
  section + section \{ break-before: page }
  svg \{ display: block; margin: auto }
  </style>
  """

pub fn html(entries: [Entry], plan: Plan, paper: Paper) -> Text {
  var contents = List.filled(plan.page_count, List<Html>())
  contents[0] = primer.contents(paper)
  if plan.divider is some(divider) {
    contents[divider - 1].push(words("Answers", :title, :middle, paper.width / 2, paper.height / 2))
  } else {
    // This ends clear of a page number of three digits.
    sign = words("Answers", :number, :end, paper.width / 2 - 6 * mm, foot(paper))
    contents[plan.answers[0].page - 1].push(sign)
  }

  for at, entry in entries {
    (puzzle, answer) = (plan.puzzles[at], plan.answers[at])
    contents[puzzle.page - 1].push(puzzle_figure(at + 1, entry, puzzle, answer.page, paper))
    contents[answer.page - 1].push(answer_figure(at + 1, entry, answer, puzzle.page, paper))
  }

  pages = List.filled_by(contents.size, at => page(at + 1, contents[at], paper))
  document: Html = """
    <!doctype html>
    <html lang="en">
    <head>
    <meta charset="utf-8">
    <title>{primer.title}</title>
    {paper_style(paper)}
    {style}
    </head>
    <body>
    {pages}</body>
    </html>

    """
  document.into_text()
}
