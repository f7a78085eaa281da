// The `save` command, which fills a folder with a batch of puzzles and their necklaces.
import error
import io
import ./destinations
import ./maker
import ./puzzles { Puzzle }
import ./recipes { Recipe }
import ./seeds { Search }

pub type BatchSize = Int where it >= 1

spec fn has_saved(puzzle: Puzzle) -> Bool {
  any Recipe.save(_, solved, _) returned _ { solved.puzzle == puzzle }
}

// The first seed that a batch hasn't tried.
spec fn next_seed(first: Recipe) -> Int { first.seed + maker.make.calls.size }

spec fn has_saved_every_puzzle(first: Recipe, end_seed: Int) -> Bool {
  every seed in first.seed..end_seed {
    if maker.make(first.extent, first.grade, seed) is some(solved) { has_saved(solved.puzzle) }
  }
}

spec fn has_saved_nothing_from(seed: Int) -> Bool {
  every Recipe.save(recipe, _, _) returned _ { recipe.seed < seed }
}

// Saves and lists each puzzle as soon as it's found.
pub fn save_batch(first: Recipe, count: BatchSize, folder: Path) {
  claim if succeeds { Recipe.save.calls.size == count and Recipe.save never failed }

  // Unless a file can't be written, it passes over no new puzzle, and it only gives up at the
  // largest seed or after ten seeds that it didn't save.
  claim fails io.Error(_) or has_saved_every_puzzle(first, next_seed(first))
  claim succeeds
    or fails io.Error(_)
    or next_seed(first) > Int.max_value()
    or (next_seed(first) - 10 >= first.seed and has_saved_nothing_from(next_seed(first) - 10))

  io.make_folders(folder)
  destinations.check(first.file(:necklace, folder))  // `Recipe.save` writes this one first.
  var search = Search(first.seed)
  for saved in 0..count {
    invariant Recipe.save.calls.size == saved and Recipe.save never failed
    invariant every puzzle: Puzzle { search.found.has(puzzle) == has_saved(puzzle) }
    invariant first.seed <= next_seed(first) == search.last_tried + 1
    invariant has_saved_every_puzzle(first, next_seed(first))
    invariant has_saved_nothing_from(next_seed(first))

    (recipe, solved) = search.next(first.extent, first.grade) else fail error.other(
      "saved {saved} of {count}, and then found no new puzzle. Try a larger grid"
    )
    recipe.save(solved, folder)
  }
}
