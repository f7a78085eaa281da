// The search through the seeds for new puzzles, which batches and books share.
import ./deductions { Grade }
import ./grid { Extent }
import ./maker
import ./puzzles { Puzzle }
import ./recipes { Recipe, Seed }
import ./solver { Solved }

// A small grid has few puzzles, so a search gives up after skipping this many seeds in a row.
const max_skips = 10

// Says whether a search for this many puzzles would pass the largest seed, even with no skips.
pub fn would_run_out(first: Seed, count: Int) -> Bool { first.checked_add(count - 1) is none }

// It keeps the last seed that it tried, since the one after the largest wouldn't fit in an Int.
pub type Search { pub readonly last_tried: Int, pub readonly found: Set<Puzzle> }
  claim @last_tried >= -1

pub fn Search.new(first: Seed) -> Search { Search { last_tried: first - 1, found: Set() } }

// Goes on up through the seeds, and skips any that has no puzzle, or one that it has already found.
// Returns none if it gives up.
pub fn Search.next(edit self, extent: Extent, grade: Grade) -> (Recipe, Solved)? {
  // It tries each seed once, and what it returns is the last one's puzzle, which is new.
  claim @last_tried == old @last_tried + maker.make.calls.size
  claim if result is some((recipe, solved)) {
    recipe == Recipe { extent, grade, seed: @last_tried }
      and @last_tried > old @last_tried
      and maker.make(extent, grade, recipe.seed) == solved
      and not (old @found).has(solved.puzzle)
  }

  claim every puzzle: Puzzle {
    @found.has(puzzle)
      == ((old @found).has(puzzle) or (result is some((_, solved)) and solved.puzzle == puzzle))
  }

  // It passes over no new puzzle, and only gives up at the largest seed or after ten skips.
  claim every seed in old @last_tried + 1..@last_tried + 1 {
    if maker.make(extent, grade, seed) is some(solved) { @found.has(solved.puzzle) }
  }

  claim result is not none or @last_tried == Int.max_value() or @last_tried == old @last_tried + 10

  for _ in 0..max_skips {
    if @last_tried == Int.max_value() { break }
    @last_tried += 1
    if maker.make(extent, grade, @last_tried) is some(solved) and @found.add(solved.puzzle) {
      return (Recipe { extent, grade, seed: @last_tried }, solved)
    }
  }

  none
}
