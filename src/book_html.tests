import ./book_search
import ./loops { Loop }
import ./model
import ./puzzles { Pearl }
import ./reader { Figure, check_page, figures_on, pages_of }
import ./samples { asking, mock_entries }
import ./viewer { Page }

// A book that saves paper has to say "Answers" at the foot of its first page of answers.
type Edition = plain | paper_saving(first_answers: Int)

fn printed(entries: [Entry], paper: Paper, edition: Edition = :plain) -> List<Page> {
  pages = pages_of(html(entries, Plan.of(entries, save_paper: edition != :plain), paper))
  (width, height) = if paper == :a4 { (210.0, 297.0) } else { (215.9, 279.4) }
  for at, page in pages {
    foot = if edition == :paper_saving(at + 1) { "Answers {at + 1}" } else { "{at + 1}" }
    check_page(page, foot, (width * 100.0).round(), (height * 100.0).round())
  }

  pages
}

fn says_answers(page: Page) -> Bool { page.texts.any(((_, words)) => words == "Answers") }

// Finds the puzzles before the page that says "Answers", and the answers from there on, and checks
// that they pair up.
fn check_book(entries: [Entry], paper: Paper, edition: Edition = :plain) {
  pages = printed(entries, paper, edition)
  expect pages.count(says_answers) == 1
  turn = pages.find_where(says_answers) else panic("no page says it")
  if edition == :plain {
    expect pages[turn].texts.size == 2 and pages[turn].shapes.is_empty()
  }

  var puzzles = List<(Int, Figure)>(), answers = List<(Int, Figure)>()
  for at in 1..pages.size {
    figures = figures_on(pages[at]).map(figure => (at + 1, figure))
    expect figures.is_empty() == (at == turn and edition == :plain)
    if at < turn { puzzles.extend(figures) } else { answers.extend(figures) }
  }

  expect puzzles.size == entries.size and answers.size == entries.size
  for at, entry in entries {
    ((puzzle_page, puzzle), (answer_page, answer)) = (puzzles[at], answers[at])
    recipe = entry.recipe
    caption = "{recipe.grade} · {recipe.extent.width} × {recipe.extent.height} · seed {recipe.seed}"
    expect puzzle.label == ["{at + 1}", "answer on page {answer_page}", caption]
    expect answer.label == ["{at + 1}", "puzzle on page {puzzle_page}"]
    expect answer_page - puzzle_page >= 2

    expect puzzle.puzzle == entry.solved.puzzle and puzzle.string.is_empty()
    expect answer.puzzle == puzzle.puzzle and model.is_answer(puzzle.puzzle, answer.string)
    expect Loop.of(puzzle.puzzle.extent(), answer.string) is not none
    expect puzzle.side >= 700.0 and answer.side >= 300.0
  }
}

test "read back from its pages, each answer solves its puzzle, and each cites the other's page" {
  set_time_limit(120s)
  book = book_search.collect(asking("easy:6x5:7 hard:5x6:1 easy:13x3:3 medium:4x10:2"), 1)
  check_book(book.entries, each(Paper.all))
}

test "full pages of the largest and the thinnest grids fit, with the longest captions" {
  set_time_limit(120s)
  words = each(
    "medium:12x9:6 medium:12x15:4 medium:15x15:3",
    "medium:3x9:6 medium:3x15:4 medium:15x3:2 medium:3x3:6",
    "medium:25x32:4 medium:25x15:2 medium:25x3:2 medium:3x32:4",
  )
  check_book(mock_entries(words, Int.max_value() - 20), each(Paper.all))
}

test "numbers of three digits fit too" {
  set_time_limit(120s)
  check_book(mock_entries("easy:3x3:1 ".repeat(100) + "easy:3x3:12"), :a4)
}

test "a book that saves paper says where its answers begin, and cites their new pages" {
  set_time_limit(120s)
  book = book_search.collect(asking("easy:6x5:12 easy:13x3:1"), 1)
  check_book(book.entries, each(Paper.all), :paper_saving(5))
}

test "the word at the foot is clear of the largest answers, and of a number of three digits" {
  set_time_limit(120s)
  (words, first_answers) =
    each(("easy:15x15:13", 9), ("easy:25x32:5", 7), ("easy:3x3:1 ".repeat(98), 100))
  check_book(mock_entries(words), each(Paper.all), :paper_saving(first_answers))
}

test "saving paper draws the same rules, puzzles and answers, in the same places" {
  set_time_limit(120s)
  (entries, paper) = (mock_entries("easy:5x5:7 easy:3x16:2"), each(Paper.all))
  (plain, saving) = (printed(entries, paper), printed(entries, paper, :paper_saving(6)))
  expect plain.size == 9 and saving.size == 8 and saving[0] == plain[0]
  for at in 1..5 { expect saving[at].shapes == plain[at].shapes }
  for at in 5..8 { expect figures_on(saving[at]) == figures_on(plain[at + 1]) }
}

test "a small grid grows to use its room" {
  pages = printed(mock_entries("easy:3x3:1 easy:3x16:1"), each(Paper.all))
  expect figures_on(pages[1])[0].side > 2200.0 and figures_on(pages[2])[0].side > 1400.0
}

test "the file asks for its paper, and for nothing outside itself" {
  paper = each(Paper.all)
  entries = mock_entries("easy:3x3:1")
  text = html(entries, Plan.of(entries), paper).lower_ascii()
  expect text.starts_with("<!doctype html>") and text.contains(`<meta charset="utf-8">`)
  expect text.count("@page") == 1 and text.contains("size: {paper.name} portrait; margin: 0")
  for outside in ["href", "src", "url(", "@import", "<script"] { expect not text.contains(outside) }
}

test "the first page gives the rules, and a string that obeys a pearl of each color" {
  first = printed(mock_entries("easy:3x3:1"), each(Paper.all))[0]
  text = first.texts.map(((_, words)) => words).join(" ")
  expect text.starts_with("A String of Pearls")
  for rule in [
    "one closed string",
    "every pearl",
    "never diagonally",
    "never branches, crosses itself",
    "straight through a white pearl, and turns in at least one of the two squares beside it",
    "turns on a black pearl, and goes straight through both squares beside it",
    "Each puzzle has exactly one answer. Its label gives the page of that answer. Use a pencil",
  ] {
    expect text.contains(rule)
  }

  figures = figures_on(first)
  expect figures.size == 2
  for at, pearl in [Pearl.white, :black] {
    Figure { puzzle, string, frame, .. } = figures[at]
    expect puzzle.pearl_squares().map(square => puzzle.pearl(square)) == [some(pearl)]
    expect model.is_answer(puzzle, string)

    beside = first.texts.filter(((line, _)) => frame.top < line.place().y < frame.bottom)
    expect beside.map(((_, words)) => words).join(" ").contains("a {pearl.name} pearl")
  }
}
