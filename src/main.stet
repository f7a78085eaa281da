// The command line: it makes puzzles, and prints or saves them.
import cli
import error
import io
import ./deductions { Grade }
import ./grid { Extent }
import ./maker
import ./pictures
import ./solver { Solved }

// Makes loop puzzles in which one closed string threads every black and white pearl.
data Options {
  width: Side = 10,        // squares across
  height: Side?,           // squares down, if that differs from the width
  grade: Grade = :medium,  // how hard the deductions are
  seed: Seed?,             // repeats a puzzle. Without it, each run makes a new one
  command: Command,
}

Options is cli.Cli { grade as "--grade", command as "COMMAND" }

type Command =
  | puzzle    // print a puzzle as SVG
  | necklace  // print its answer as SVG

// A black pearl needs three squares each way.
type Side = Int where 3 <= it <= grid.max_side
type Seed = Int where it >= 0

// What it takes to make the same puzzle again.
data Recipe { extent: Extent, grade: Grade, seed: Seed }

fn Recipe.caption(self) -> Text {
  "{@grade} · {@extent.width} × {@extent.height} · seed {@seed}"
}

fn Recipe.make(self) -> Solved {
  maker.make(@extent, @grade, @seed) else fail error.other(
    "found no {@grade} puzzle of {@extent.width} by {@extent.height} in {maker.max_loops} loops. Try a larger grid"
  )
}

fn main() -> u8 {
  options = cli.read<Options>("pearls") catch e { return cli.report(e) }
  recipe = Recipe {
    extent: Extent { width: options.width, height: options.height else options.width },
    grade: options.grade,
    seed: options.seed else Random.below(1_000_000_000),
  }

  solved = recipe.make()
  match options.command {
    :puzzle => io.write_stdout(pictures.puzzle_svg(solved.puzzle, recipe.caption()))
    :necklace =>
      io.write_stdout(pictures.necklace_svg(solved.puzzle, solved.answer, recipe.caption()))
  }

  0
}
