// Decides which page each puzzle and each answer is on. The drawing, the pages that it cites and
// the printed list all come from this one plan.
import ./book_search { Entry }
import ./layouts { Layout }

// A place for one grid.
pub data Spot { page: Int, layout: Layout, slot: Size } where slot < layout.capacity()

// The lists are in the order of the entries. `divider` is the page that only says "Answers",
// unless that's left out.
pub data Plan { puzzles: List<Spot>, divider: Int?, answers: List<Spot>, page_count: Int }

// Pages 1 and 2 are the two sides of a sheet, and 2 faces 3.
spec fn shares_sheet(a: Int, b: Int) -> Bool { (a + 1) / 2 == (b + 1) / 2 }
spec fn faces(a: Int, b: Int) -> Bool { a / 2 == b / 2 }

// Each spot comes after all of those before it, on a page of one layout, so none is used twice.
spec fn are_in_order(spots: [Spot]) -> Bool {
  every at, spot in spots {
    every earlier in spots[..at] {
      earlier.page < spot.page
        or (earlier.page == spot.page
          and earlier.slot < spot.slot
          and earlier.layout == spot.layout)
    }
  }
}

// With `save_paper`, it leaves out the divider if the book can do without it.
pub fn Plan.of(entries: [Entry], save_paper: Bool = false) -> Plan {
  claim result.puzzles.size == entries.size and result.answers.size == entries.size

  // No answer shares a sheet with its own puzzle, or faces it.
  claim every at in 0..entries.size {
    not shares_sheet(result.puzzles[at].page, result.answers[at].page)
      and not faces(result.puzzles[at].page, result.answers[at].page)
  }

  // Each grid has a place of its own, which it fits, in its own part of the book.
  claim are_in_order(result.puzzles) and are_in_order(result.answers)
  claim every at, entry in entries {
    result.puzzles[at].layout == layouts.for_puzzle(entry.extent())
      and result.answers[at].layout.fits(entry.extent())
  }

  claim every puzzle in result.puzzles {
    every answer in result.answers { 1 < puzzle.page < answer.page <= result.page_count }
  }

  // A divider has a page to itself between those parts, and is only left out to save paper.
  claim save_paper or result.divider is not none
  claim if result.divider is some(page) {
    (every spot in result.puzzles { spot.page < page })
      and (every spot in result.answers { page < spot.page })
  }

  puzzle_grids = entries.map(entry => Request {
    layout: layouts.for_puzzle(entry.extent()),
    group: entry.section,
  })

  (puzzles, last_puzzle_page) = deal(puzzle_grids, 1)
  divider = last_puzzle_page + 1

  layout = layouts.for_answers(entries.map(entry => entry.extent()))
  (answers, page_count) = deal(List.filled(entries.size, Request { layout, group: 0 }), divider)
  plan = Plan { puzzles, divider, answers, page_count }
  if save_paper and not plan.needs_divider() { plan.without_divider() } else { plan }
}

pub proof fn saving_paper_only_moves_answers_up(entries: [Entry]) {
  spec plain = Plan.of(entries)
  spec saving = Plan.of(entries, save_paper: true)

  // It never makes a book longer, and never moves a puzzle.
  claim saving.page_count <= plain.page_count and saving.puzzles == plain.puzzles

  // It only keeps the divider if an answer that moved up would spoil its puzzle.
  claim (saving.divider is not none) == any at in 0..entries.size {
    shares_sheet(plain.puzzles[at].page, plain.answers[at].page - 1)
      or faces(plain.puzzles[at].page, plain.answers[at].page - 1)
  }

  // If it keeps the divider, nothing changes. If not, each answer is just one page earlier.
  claim if saving.divider is not none { saving == plain }
  claim if saving.divider is none {
    saving.page_count == plain.page_count - 1 and every at, was in plain.answers {
      saving.answers[at].page == was.page - 1
        and saving.answers[at].layout == was.layout
        and saving.answers[at].slot == was.slot
    }
  }
}

// Neighboring pages always share a sheet or face each other. So the divider has to stay if it's all
// that lies between a puzzle and its answer.
fn Plan.needs_divider(self) -> Bool {
  for at, puzzle in @puzzles {
    if @answers[at].page == puzzle.page + 2 { return true }
  }

  false
}

fn Plan.without_divider(self) -> Plan {
  Plan {
    puzzles: @puzzles,
    divider: none,
    answers: @answers.map(spot => Spot { ..spot, page: spot.page - 1 }),
    page_count: @page_count - 1,
  }
}

// Asks for a spot. Neighbors that make the same request share a page until it's full.
data Request { layout: Layout, group: Int }

// Fills the pages that follow `prior_page`. Returns a spot for each request, and the last page.
fn deal(requests: [Request], prior_page: Int) -> (List<Spot>, Int) {
  claim result.0.size == requests.size and are_in_order(result.0) and result.1 >= prior_page
  claim every at, spot in result.0 {
    spot.layout == requests[at].layout and prior_page < spot.page <= result.1
  }

  var spots = List<Spot>(), page = prior_page, slot = 0
  for at, request in requests {
    invariant spots.size == at and are_in_order(spots) and page >= prior_page and slot >= 0
    invariant every done, spot in spots {
      spot.layout == requests[done].layout
        and prior_page < spot.page <= page
        and if spot.page == page { spot.slot <= slot and spot.layout == requests[at - 1].layout }
    }

    if at > 0 and request == requests[at - 1] and slot + 1 < request.layout.capacity() {
      slot += 1
    } else {
      page += 1
      slot = 0
    }

    spots.push(Spot { page, layout: request.layout, slot })
  }

  (spots, page)
}

// Lists the puzzles with their pages, for the person who's making the book.
pub fn Plan.listing(self, entries: [Entry]) -> Text {
  var text = ""
  for at, entry in entries {
    pages = "page {@puzzles[at].page}, answer on page {@answers[at].page}"
    text.add("{at + 1}. {entry.recipe.name()}: {pages}\n")
  }

  text + "{@page_count} pages\n"
}
