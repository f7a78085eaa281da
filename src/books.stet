// Finds the puzzles for a book.
import error
import ./maker
import ./puzzles { Puzzle }
import ./recipes { Recipe, Seed, max_skips }
import ./sections { Printable, Section, total }
import ./solver { Solved }

// `section` is the position of the puzzle's section among the book's.
pub data Entry { section: Size, recipe: Recipe, solved: Solved }
  where Printable.of(solved.puzzle.extent()) is not none

pub fn Entry.extent(self) -> Printable { @solved.puzzle.extent() }

// A puzzle's number is one more than its position in `entries`.
pub type Book { pub readonly entries: List<Entry> }
  // Each recipe remakes its puzzle and its answer.
  claim every entry in @entries {
    maker.make(entry.recipe.extent, entry.recipe.grade, entry.recipe.seed) == entry.solved
  }
  // No puzzle is repeated.
  claim every at, entry in @entries {
    every earlier in @entries[..at] { earlier.solved.puzzle != entry.solved.puzzle }
  }

spec fn count_before(asked: [Section], end: Int) -> Int {
  asked[..end].sum(section => section.count)
}

// The entries belong to the sections whose turn it is, and have those sections' grades and sizes.
spec fn fills_in_order(entries: [Entry], asked: [Section]) -> Bool {
  every at, entry in entries {
    entry.section < asked.size
      and entry.recipe.grade == asked[entry.section].grade
      and entry.recipe.extent == asked[entry.section].extent
      and count_before(asked, entry.section) <= at < count_before(asked, entry.section + 1)
  }
}

// Goes up through the seeds, and skips any that has no puzzle, or one that the book already has.
pub fn collect(asked: [Section], first: Seed) -> Book {
  require asked.size > 0
  claim if succeeds { result.entries.size == asked.sum(section => section.count) }
  claim if succeeds { fills_in_order(result.entries, asked) }

  var entries = List<Entry>(), seen = Set<Puzzle>(), section = 0, skips = 0
  for seed in first..=Int.max_value() {
    invariant 0 <= section < asked.size and fills_in_order(entries, asked)
    invariant count_before(asked, section) <= entries.size < count_before(asked, section + 1)
    invariant every entry in entries { seen.has(entry.solved.puzzle) }

    Section { grade, extent, .. } = asked[section]
    if maker.make(extent, grade, seed) is some(solved) and seen.add(solved.puzzle) {
      entries.push(Entry { section, recipe: Recipe { extent, grade, seed }, solved })
      if entries.size == total(asked[..section + 1]) { section += 1 }
      if section == asked.size { return Book { entries } }
      skips = 0
    } else {
      skips += 1
      if skips == max_skips { break }
    }
  }

  fail error.other(
    "found {entries.size} of {total(asked)}, and then no new puzzle for section {section + 1}, {asked[section].name()}. Try a larger grid"
  )
}
