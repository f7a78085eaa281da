// Finds the puzzles for a book.
import error
import ./maker
import ./recipes { Recipe, Seed }
import ./sections { Printable, Section, total }
import ./seeds { Search }
import ./solver { Solved }

// `section` is the position of the puzzle's section among the book's.
pub data Entry { section: Size, recipe: Recipe, solved: Solved }
  where Printable.of(solved.puzzle.extent()) is not none

pub fn Entry.extent(self) -> Printable { @solved.puzzle.extent() }

// A puzzle's number is one more than its position in `entries`.
pub type Book { pub readonly entries: List<Entry> }
  // Each recipe remakes its puzzle and its answer.
  claim every entry in @entries {
    maker.make(entry.recipe.extent, entry.recipe.grade, entry.recipe.seed) == entry.solved
  }
  // No puzzle is repeated.
  claim every at, entry in @entries {
    every earlier in @entries[..at] { earlier.solved.puzzle != entry.solved.puzzle }
  }

spec fn count_before(asked: [Section], end: Int) -> Int {
  asked[..end].sum(section => section.count)
}

// The entries belong to the sections whose turn it is, and have those sections' grades and sizes.
spec fn fills_in_order(entries: [Entry], asked: [Section]) -> Bool {
  every at, entry in entries {
    entry.section < asked.size
      and entry.recipe.grade == asked[entry.section].grade
      and entry.recipe.extent == asked[entry.section].extent
      and count_before(asked, entry.section) <= at < count_before(asked, entry.section + 1)
  }
}

// One search serves every section, so the seeds run on and no section repeats another's puzzle.
pub fn collect(asked: [Section], first: Seed) -> Book {
  require asked.size > 0
  claim if succeeds { result.entries.size == asked.sum(section => section.count) }
  claim if succeeds { fills_in_order(result.entries, asked) }

  var entries = List<Entry>(), search = Search(first)
  for at, section in asked {
    invariant entries.size == count_before(asked, at) and fills_in_order(entries, asked)
    invariant every entry in entries { search.found.has(entry.solved.puzzle) }

    for done in 0..section.count {
      invariant entries.size == count_before(asked, at) + done and fills_in_order(entries, asked)
      invariant every entry in entries { search.found.has(entry.solved.puzzle) }

      (recipe, solved) = search.next(section.extent, section.grade) else fail error.other(
        "found {entries.size} of {total(asked)}, and then no new puzzle for section {at + 1}, {section.name()}. Try a larger grid"
      )
      entries.push(Entry { section: at, recipe, solved })
    }
  }

  Book { entries }
}
