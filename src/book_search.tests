import ./puzzles { Puzzle }
import ./samples { asking }

// Lists the names of the book's puzzles, or else says why it gave up.
fn outcome(words: Str, first: Int) -> Text {
  book = collect(asking(words), first) catch e { return "{e}" }
  book.entries.map(entry => entry.recipe.name()).join(" ")
}

fn giving_up(found: Int, count: Int, position: Int, name: Str) -> Text {
  "found {found} of {count}, and then no new puzzle for section {position}, {name}. Try a larger grid"
}

test "the seeds run on from one section into the next" {
  expect outcome("easy:7x7:2 hard:6x5:1 easy:7x7:1", 9)
    == "easy-7x7-9 easy-7x7-10 hard-6x5-11 easy-7x7-12"
}

// Seed 7 has the puzzle of an earlier seed.
test "a repeat of a puzzle in an earlier section is skipped" {
  expect outcome("easy:3x3:7 easy:3x3:1", 0).ends_with("easy-3x3-6 easy-3x3-8")
}

// Seeds 116 to 125 are repeats, and 126 would be new. Seeds 22 to 30 are repeats too.
test "a book gives up after ten skips in a row, and not after nine" {
  expect outcome("easy:3x3:14", 96) == giving_up(13, 14, 1, "easy:3x3:14")
  expect outcome("easy:3x3:15", 0).ends_with("easy-3x3-21 easy-3x3-31")
}

// The last 12 seeds have 8 different puzzles of 3 by 3.
test "a book may use the largest seed, and names the section that's left unfilled" {
  last = Int.max_value()
  expect outcome("easy:5x5:1", last) == "easy-5x5-{last}"
  expect outcome("easy:5x5:1 easy:4x4:2", last) == giving_up(1, 3, 2, "easy:4x4:2")
  expect outcome("easy:3x3:9 easy:4x4:2", last - 11) == giving_up(8, 11, 1, "easy:3x3:9")
}

// A plain model that shares no code with the search. Each puzzle is the first new one among the
// next ten seeds.
fn plain_outcome(asked: [Section], first: Int) -> Text {
  var names = List<Text>(), found = List<Puzzle>(), next = first
  for at, section in asked {
    for _ in 0..section.count {
      seed = List.filled_by(10, step => next + step).first_where(seed => {
        maker.make(section.extent, section.grade, seed) is some(made) and not found.has(made.puzzle)
      }) else return giving_up(found.size, asked.sum(each => each.count), at + 1, section.name())

      Section { grade, extent, .. } = section
      found.push(samples.made(extent.width, extent.height, grade, seed).puzzle)
      names.push("{grade}-{extent.width}x{extent.height}-{seed}")
      next = seed + 1
    }
  }

  names.join(" ")
}

type SmallSide = Int where 3 <= it <= 4
type SmallCount = Int where 1 <= it <= 9

test "a book is the new puzzles of its seeds" (parts: [(SmallSide, SmallCount); 3], first: u32) {
  set_time_limit(120s)
  words = parts.map(((height, count)) => "easy:3x{height}:{count}").join(" ")
  expect outcome(words, first) == plain_outcome(asking(words), first)
}
