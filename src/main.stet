// The command line: it makes puzzles, and prints or saves them.
import cli
import error
import io
import ./deductions { Grade }
import ./grid { Extent }
import ./maker
import ./puzzles { Puzzle }
import ./recipes { Recipe, Seed, max_skips }
import ./walkthrough

// A run never saves the same puzzle twice.
claim before Recipe.save(_, solved, _) {
  every Recipe.save(_, earlier, _) returned _ { earlier.puzzle != solved.puzzle }
}

claim never uses files except [Recipe.save, io.make_folders]

// No work starts on a huge grid. A large one has had one warning by then, and any other none.
claim before maker.make(extent, _, _) { 3 <= extent.width <= 60 and 3 <= extent.height <= 60 }

claim before maker.make(extent, _, _) {
  io.print_error.calls.size == if extent.width * extent.height > 400 { 1 } else { 0 }
}

// Makes loop puzzles in which one closed string threads every black and white pearl.
data Options {
  width: Side = 10,        // squares across
  height: Side?,           // squares down, if that differs from the width
  grade: Grade = :medium,  // how hard the deductions are
  seed: Seed?,             // repeats a puzzle. Without it, each run makes a new one
  command: Command,
}

Options is cli.Cli { grade as "--grade", command as "COMMAND" }

type Command =
  | puzzle                         // print a puzzle as SVG
  | necklace                       // print its answer as SVG
  | steps                          // print the deductions that solve it
  | save(folder: cli.File, Batch)  // save puzzles and their necklaces in a folder

data Batch {
  count: Count = 1,  // how many different puzzles to save, going up through the seeds
}

Batch is cli.Cli

// A black pearl needs three squares each way, and a side above 60 is taken for a slip of the
// finger.
type Side = Int where 3 <= it <= 60
type Count = Int where it >= 1

spec fn has_saved(puzzle: Puzzle) -> Bool {
  any Recipe.save(_, solved, _) returned _ { solved.puzzle == puzzle }
}

// The first seed that a batch hasn't tried.
spec fn next_seed(first: Recipe) -> Int { first.seed + maker.make.calls.size }

spec fn has_saved_every_puzzle(first: Recipe, end_seed: Int) -> Bool {
  every seed in first.seed..end_seed {
    if maker.make(first.extent, first.grade, seed) is some(solved) { has_saved(solved.puzzle) }
  }
}

spec fn has_saved_nothing_from(seed: Int) -> Bool {
  every Recipe.save(recipe, _, _) returned _ { recipe.seed < seed }
}

// Goes up through the seeds, and skips any that has no puzzle, or one that it has already saved.
fn save_batch(first: Recipe, count: Count, folder: Path) {
  claim if succeeds { Recipe.save.calls.size == count and Recipe.save never failed }

  // Unless a file can't be written, it passes over no new puzzle, and it only gives up at the
  // largest seed or after ten seeds that it didn't save.
  claim fails io.Error(_) or has_saved_every_puzzle(first, next_seed(first))
  claim succeeds
    or fails io.Error(_)
    or next_seed(first) > Int.max_value()
    or (next_seed(first) - 10 >= first.seed and has_saved_nothing_from(next_seed(first) - 10))

  io.make_folders(folder)
  var saved = Set<Puzzle>(), skips = 0
  for seed in first.seed..=Int.max_value() {
    invariant Recipe.save.calls.size == saved.size < count and Recipe.save never failed
    invariant every puzzle: Puzzle { saved.has(puzzle) == has_saved(puzzle) }
    invariant seed == next_seed(first) and has_saved_every_puzzle(first, seed)
    invariant 0 <= skips <= seed - first.seed and has_saved_nothing_from(seed - skips)

    if maker.make(first.extent, first.grade, seed) is some(solved) and saved.add(solved.puzzle) {
      Recipe { ..first, seed }.save(solved, folder)
      if saved.size == count { return }
      skips = 0
    } else {
      skips += 1
      if skips == max_skips { break }
    }
  }

  fail error.other("saved {saved.size} of {count}, and then found no new puzzle. Try a larger grid")
}

// A grid of more squares than this gets a warning.
const max_quick_area = 400

fn main() -> u8 {
  options = cli.read<Options>("pearls") catch e { return cli.report(e) }
  recipe = Recipe {
    extent: Extent { width: options.width, height: options.height else options.width },
    grade: options.grade,
    seed: options.seed else Random.below(1_000_000_000),
  }

  if recipe.extent.area() > max_quick_area {
    io.print_error("pearls: a grid this large may take minutes or much longer")
  }

  match options.command {
    :puzzle => io.write_stdout(recipe.puzzle_svg(recipe.make()))
    :necklace => io.write_stdout(recipe.necklace_svg(recipe.make()))
    :steps => io.write_stdout(walkthrough.explain(recipe.make(), recipe.caption()))
    :save(folder, batch) => {
      if recipe.seed.checked_add(batch.count - 1) is none {
        return cli.report(cli.invalid("pearls", "--count goes past the largest seed"))
      }

      save_batch(recipe, batch.count, folder.path())
    }
  }

  0
}
