// Reads the command line into a job, or refuses it. The comments on the options are their help.
import cli
import system
import ./book_command { BookOrder }
import ./deductions { Grade }
import ./grid { Extent }
import ./layouts { Paper }
import ./recipes { Recipe, Seed }
import ./save_command { BatchSize }
import ./sections { Section, max_puzzles }
import ./seeds

pub type Job =
  | print(view: View, recipe: Recipe)
  | save(first: Recipe, count: BatchSize, folder: Path)
  | book(order: BookOrder, file: Path)

pub type View = puzzle | necklace | steps

// Makes loop puzzles in which one closed string threads every black and white pearl.
data Options {
  width: AllowedSide?,   // squares across, 10 by default. Not for a book
  height: AllowedSide?,  // squares down, if that differs from the width. Not for a book
  grade: Grade?,         // how hard the deductions are, medium by default. Not for a book
  seed: Seed?,           // repeats a puzzle. Without it, each run makes a new one
  command: Command,
}

Options is cli.Cli { grade as "--grade", command as "COMMAND" }

type Command =
  | puzzle                         // print a puzzle as SVG
  | necklace                       // print its answer as SVG
  | steps                          // print the deductions that solve it
  | save(folder: cli.File, Batch)  // save puzzles and their necklaces in a folder
  // save a booklet to print, as HTML. A section is GRADE:WIDTHxHEIGHT:COUNT
  | book(file: cli.File, section: SectionWords, Printing)

data Batch {
  count: BatchSize = 1,  // how many different puzzles to save, going up through the seeds
}

Batch is cli.Cli

// The sections are read later, since a refusal has to quote the one that's wrong.
type SectionWords = List<Text> where it.size > 0

data Printing {
  paper: Paper = :a4,  // the size of the pages
  // leave out the "Answers" page, unless a puzzle would then be on the page next to its answer
  save_paper: Bool,
}

Printing is cli.Cli { paper as "--paper" }

// A black pearl needs three squares each way, and a side above 60 is taken for a slip of the
// finger.
type AllowedSide = Int where 3 <= it <= 60

pub fn wrong_option(message: LogLine) -> cli.Error { cli.invalid("pearls", message) }

pub fn read_job() -> Job {
  options = cli.read<Options>("pearls") catch e {
    // With one section and no file, all that cli sees is too few arguments.
    if e.command == "book" and e.reason is :too_few {
      for word in Env.args() { refuse_section_as_file(word) }
    }

    fail e
  }

  match options.command {
    :puzzle => :print(:puzzle, options.recipe())
    :necklace => :print(:necklace, options.recipe())
    :steps => :print(:steps, options.recipe())
    :save(folder, batch) => :save(options.recipe(), batch.count, folder.path())
    :book(file, words, printing) =>
      :book(options.book_order(file.text(), words, printing), file.path())
  }
}

fn Options.first_seed(self) -> Seed { @seed else Random.below(1_000_000_000) }

fn Options.recipe(self) -> Recipe {
  width = @width else 10
  Recipe {
    extent: Extent { width, height: @height else width },
    grade: @grade else :medium,
    seed: @first_seed(),
  }
}

// These are all of a book's own refusals, in the order in which they're reported.
fn Options.book_order(self, file: Str, words: SectionWords, printing: Printing) -> BookOrder {
  claim if succeeds {
    result.sections.size == words.size and result.sections.sum(section => section.count) <= 500
  }

  if @grid_option() is some(option) {
    fail wrong_option("book doesn't take {option}, since each section has its own")
  }

  refuse_section_as_file(file)
  var asked = List<Section>()
  for word in words {
    asked.push(
      Section.read(word) else fail wrong_option(
        "section \"{system.unquoted_line(word)}\" has to be GRADE:WIDTHxHEIGHT:COUNT, with a grade of easy, medium or hard, a width of 3 to 25, a height of 3 to 32 and a count of 1 to {max_puzzles}"
      )
    )
  }

  count = sections.total(asked)
  if count > max_puzzles {
    fail wrong_option("a book holds at most {max_puzzles} puzzles, and this one has {count}")
  }

  first_seed = @first_seed()
  if seeds.would_run_out(first_seed, count) {
    fail wrong_option("the book goes past the largest seed")
  }

  BookOrder { sections: asked, first_seed, paper: printing.paper, save_paper: printing.save_paper }
}

// Names an option that was given, of those that a book's sections stand in for.
fn Options.grid_option(self) -> Str? {
  if @width is not none { return "--width" }
  if @height is not none { return "--height" }
  if @grade is not none { "--grade" } else { none }
}

fn refuse_section_as_file(word: Str) {
  if sections.begins_like_one(word) {
    fail wrong_option(
      "\"{system.unquoted_line(word)}\" looks like a section, but the file's name comes first"
    )
  }
}
