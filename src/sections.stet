// What a book is asked to hold.
import ./deductions { Grade }
import ./grid { Extent }

pub const max_puzzles = 500

// A larger grid wouldn't fit on the paper with squares that take a pencil.
pub type Printable = Extent where 3 <= it.width <= 25 and 3 <= it.height <= 32
pub type Count = Int where 1 <= it <= max_puzzles

pub data Section { grade: Grade, extent: Printable, count: Count }

// Reads a section such as "easy:7x7:6". Returns none if it's malformed or out of range.
pub fn Section.read(text: Str) -> Section? {
  [grade, size, count] = text.split(':').list() else return none
  [width, height] = size.split('x').list() else return none
  Section {
    grade: try Grade.from_name(grade),
    extent: try Printable.of(Extent { width: try read_side(width), height: try read_side(height) }),
    count: try Count.of(try count.parse_digits(10)),
  }
}

// Says whether a word was surely meant for a section, even if the rest of it is malformed.
pub fn begins_like_one(word: Str) -> Bool { Grade.all.any(grade => word.starts_with("{grade}:")) }

fn read_side(digits: Str) -> grid.Side? { grid.Side.of(try digits.parse_digits(10)) }

pub fn Section.name(self) -> Text { "{@grade}:{@extent.width}x{@extent.height}:{@count}" }

pub fn total(sections: [Section]) -> Int { sections.sum(section => section.count) }
