// What it takes to make the same puzzle again, and what's printed or saved for it.
import error
import io
import ./deductions { Grade }
import ./grid { Extent }
import ./maker
import ./standalone_pictures
import ./solver { Solved }

pub type Seed = Int where it >= 0

pub data Recipe { extent: Extent, grade: Grade, seed: Seed }

pub fn Recipe.caption(self) -> Text {
  "{@grade} · {@extent.width} × {@extent.height} · seed {@seed}"
}

pub fn Recipe.name(self) -> Text { "{@grade}-{@extent.width}x{@extent.height}-{@seed}" }

pub fn Recipe.make(self) -> Solved {
  claim if succeeds { maker.make(@extent, @grade, @seed) == result }

  maker.make(@extent, @grade, @seed) else fail error.other(
    "found no {@grade} puzzle of {@extent.width} by {@extent.height} in {maker.max_loops} loops. Try a larger grid"
  )
}

pub fn Recipe.puzzle_svg(self, solved: Solved) -> Text {
  standalone_pictures.puzzle_svg(solved.puzzle, @caption())
}

pub fn Recipe.necklace_svg(self, solved: Solved) -> Text {
  standalone_pictures.necklace_svg(solved.puzzle, solved.answer, @caption())
}

pub type Picture = puzzle | necklace

// A file is named for its whole recipe, so puzzles from different recipes never replace each other.
pub fn Recipe.file(self, picture: Picture, folder: Path) -> Path {
  "{folder}/{@name()}-{picture.name}.svg"
}

pub fn Recipe.save(self, solved: Solved, folder: Path) {
  proved require maker.make(@extent, @grade, @seed) == solved

  io.save(@file(:necklace, folder), @necklace_svg(solved))
  io.save(@file(:puzzle, folder), @puzzle_svg(solved))
  Console.print("{@name()}: {solved.puzzle.pearl_squares().size} pearls")
}
