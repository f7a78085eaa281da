// Runs the job that the command line asks for, and states the rules that hold for every run.
import cli
import io
import ./book_command { save_book }
import ./destinations
import ./grid { Extent }
import ./maker
import ./options { View, read_job, wrong_option }
import ./recipes { Recipe }
import ./save_command { save_batch }
import ./seeds
import ./walkthrough
import ./warnings { warn_of_grid }

// A run never saves the same puzzle twice.
claim before Recipe.save(_, solved, _) {
  every Recipe.save(_, earlier, _) returned _ { earlier.puzzle != solved.puzzle }
}

claim never uses files except [Recipe.save, io.make_folders, destinations.check, save_book]

// No work starts on a huge grid. There has been one warning by then if this grid is large, or
// its book is, and otherwise none.
claim before maker.make(extent, _, _) { 3 <= extent.width <= 60 and 3 <= extent.height <= 60 }

claim before maker.make(extent, _, _) {
  io.print_error.calls.size == if is_large(extent) or has_read_large_book() { 1 } else { 0 }
}

spec fn is_large(extent: Extent) -> Bool { extent.width * extent.height > 400 }

spec fn has_read_large_book() -> Bool {
  any options.Options.book_order(_, _, _, _) returned order {
    asked = order.sections
    (any section in asked { is_large(section.extent) })
      or asked.sum(section => section.extent.width * section.extent.height * section.count) > 2000
  }
}

fn render(view: View, recipe: Recipe) -> Text {
  solved = recipe.make()
  match view {
    :puzzle => recipe.puzzle_svg(solved)
    :necklace => recipe.necklace_svg(solved)
    :steps => walkthrough.explain(solved, recipe.caption())
  }
}

fn main() -> u8 {
  job = read_job() catch e { return cli.report(e) }
  match job {
    :print(view, recipe) => {
      warn_of_grid(recipe.extent)
      io.write_stdout(render(view, recipe))
    }
    :save(first, count, folder) => {
      // This refusal isn't with the others, since it comes after the warning.
      warn_of_grid(first.extent)
      if seeds.would_run_out(first.seed, count) {
        return cli.report(wrong_option("--count goes past the largest seed"))
      }

      save_batch(first, count, folder)
    }
    :book(order, file) => save_book(order, file)
  }

  0
}
