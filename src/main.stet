// The command line: it makes puzzles, and prints or saves them.
import cli
import io
import system
import ./book_command { BookOrder, save_book }
import ./deductions { Grade }
import ./destinations
import ./grid { Extent }
import ./layouts { Paper }
import ./maker
import ./recipes { Recipe, Seed }
import ./save_command { BatchSize, save_batch }
import ./sections { Section, max_puzzles }
import ./seeds
import ./walkthrough
import ./warnings

// A run never saves the same puzzle twice.
claim before Recipe.save(_, solved, _) {
  every Recipe.save(_, earlier, _) returned _ { earlier.puzzle != solved.puzzle }
}

claim never uses files except [Recipe.save, io.make_folders, destinations.check, save_book]

// No work starts on a huge grid. There has been one warning by then if this grid is large, or
// its book is, and otherwise none.
claim before maker.make(extent, _, _) { 3 <= extent.width <= 60 and 3 <= extent.height <= 60 }

claim before maker.make(extent, _, _) {
  io.print_error.calls.size == if is_large(extent) or has_read_large_book() { 1 } else { 0 }
}

spec fn is_large(extent: Extent) -> Bool { extent.width * extent.height > 400 }

spec fn has_read_large_book() -> Bool {
  any read_sections(_, _) returned asked {
    (any section in asked { is_large(section.extent) })
      or asked.sum(section => section.extent.width * section.extent.height * section.count) > 2000
  }
}

// Makes loop puzzles in which one closed string threads every black and white pearl.
data Options {
  width: Side?,   // squares across, 10 by default. Not for a book
  height: Side?,  // squares down, if that differs from the width. Not for a book
  grade: Grade?,  // how hard the deductions are, medium by default. Not for a book
  seed: Seed?,    // repeats a puzzle. Without it, each run makes a new one
  command: Command,
}

Options is cli.Cli { grade as "--grade", command as "COMMAND" }

type Command =
  | puzzle                         // print a puzzle as SVG
  | necklace                       // print its answer as SVG
  | steps                          // print the deductions that solve it
  | save(folder: cli.File, Batch)  // save puzzles and their necklaces in a folder
  // save a booklet to print, as HTML. A section is GRADE:WIDTHxHEIGHT:COUNT
  | book(file: cli.File, section: SectionWords, Printing)

data Batch {
  count: BatchSize = 1,  // how many different puzzles to save, going up through the seeds
}

Batch is cli.Cli

// The sections are read later, since a refusal has to quote the one that's wrong.
type SectionWords = List<Text> where it.size > 0

data Printing {
  paper: Paper = :a4,  // the size of the pages
  // leave out the "Answers" page, unless a puzzle would then be on the page next to its answer
  save_paper: Bool,
}

Printing is cli.Cli { paper as "--paper" }

// A black pearl needs three squares each way, and a side above 60 is taken for a slip of the
// finger.
type Side = Int where 3 <= it <= 60

fn wrong_option(message: LogLine) -> cli.Error { cli.invalid("pearls", message) }

fn section_for_file(word: Str) -> cli.Error {
  wrong_option(
    "\"{system.unquoted_line(word)}\" looks like a section, but the file's name comes first"
  )
}

fn read_options() -> Options {
  cli.read<Options>("pearls") catch e {
    // With one section and no file, all that cli sees is too few arguments.
    if e.command == "book" and e.reason is :too_few {
      if Env.args().first_where(word => sections.begins_like_one(word)) is some(word) {
        fail section_for_file(word)
      }
    }

    fail e
  }
}

fn read_sections(words: SectionWords, first: Seed) -> List<Section> {
  claim if succeeds {
    result.size == words.size and result.sum(section => section.count) <= 500
  }

  var asked = List<Section>()
  for word in words {
    asked.push(
      Section.read(word) else fail wrong_option(
        "section \"{system.unquoted_line(word)}\" has to be GRADE:WIDTHxHEIGHT:COUNT, with a grade of easy, medium or hard, a width of 3 to 25, a height of 3 to 32 and a count of 1 to {max_puzzles}"
      )
    )
  }

  count = sections.total(asked)
  if count > max_puzzles {
    fail wrong_option("a book holds at most {max_puzzles} puzzles, and this one has {count}")
  }

  if seeds.would_run_out(first, count) { fail wrong_option("the book goes past the largest seed") }

  asked
}

// Names an option that was given, of those that a book's sections stand in for.
fn Options.grid_option(self) -> Str? {
  if @width is not none { return "--width" }
  if @height is not none { return "--height" }
  if @grade is not none { "--grade" } else { none }
}

fn main() -> u8 {
  options = read_options() catch e { return cli.report(e) }
  if options.command is :book(_, _, _) and options.grid_option() is some(option) {
    return cli.report(wrong_option("book doesn't take {option}, since each section has its own"))
  }

  width = options.width else 10
  recipe = Recipe {
    extent: Extent { width, height: options.height else width },
    grade: options.grade else :medium,
    seed: options.seed else Random.below(1_000_000_000),
  }

  warnings.warn_of_grid(recipe.extent)

  match options.command {
    :puzzle => io.write_stdout(recipe.puzzle_svg(recipe.make()))
    :necklace => io.write_stdout(recipe.necklace_svg(recipe.make()))
    :steps => io.write_stdout(walkthrough.explain(recipe.make(), recipe.caption()))
    :save(folder, batch) => {
      if seeds.would_run_out(recipe.seed, batch.count) {
        return cli.report(wrong_option("--count goes past the largest seed"))
      }

      save_batch(recipe, batch.count, folder.path())
    }
    :book(file, words, printing) => {
      if sections.begins_like_one(file.text()) { return cli.report(section_for_file(file.text())) }
      asked = read_sections(words, recipe.seed) catch e { return cli.report(e) }
      Printing { paper, save_paper } = printing
      save_book(
        BookOrder { sections: asked, first_seed: recipe.seed, paper, save_paper },
        file.path(),
      )
    }
  }

  0
}
