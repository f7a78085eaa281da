// Short ways for tests to write their examples.
import ./boards { Board }
import ./book_search { Entry }
import ./deductions { Grade }
import ./grid { Direction, Extent, Square }
import ./loops { Loop }
import ./maker
import ./puzzles { Puzzle }
import ./recipes { Recipe }
import ./sections { Section }
import ./solver { Solved }

fn way_of(letter: u8) -> Direction {
  Direction.all.first_where(way => way.name[0] == letter) else panic("not a move")
}

// Lists the squares that a walk steps from. Its moves are the letters n, e, s and w.
pub fn walk(x: Int, y: Int, moves: Str) -> List<Square> {
  var squares = List<Square>(), square = Square { x, y }
  for letter in moves.bytes {
    squares.push(square)
    square = square.step(way_of(letter))
  }

  squares
}

// Reads rows with spaces between them, where o is a white pearl, x a black one and . neither.
pub fn drawn(picture: Str) -> Puzzle {
  rows = picture.words().list()
  var puzzle = Puzzle.empty(Extent { width: rows[0].size, height: rows.size })
  for square in puzzle.extent().squares() {
    match rows[square.y][square.x] {
      'o' => puzzle.put(square, :white)
      'x' => puzzle.put(square, :black)
      else => {}
    }
  }

  puzzle
}

// Between them, these puzzles take every technique.
pub const every_technique: List<Text> = [
  "x...o. ...... ..x... .o.o.. ...... ..x.o.",
  "..o... ....o. x..o.. ...o.o o..o.. ......",
  ".....o.. o.o...o. ........ x..xx..x ....o... x..o.... .....x..",
]

pub fn made(width: Int, height: Int, grade: Grade, seed: Int) -> Solved {
  maker.make(Extent { width, height }, grade, seed) else panic("no puzzle was found")
}

// Marks a walk's links as string.
pub fn pencil(edit board: Board, x: Int, y: Int, moves: Str) {
  for at, square in walk(x, y, moves) { board.set(square, way_of(moves[at]), :string) }
}

// Reads sections with spaces between them.
pub fn asking(words: Str) -> List<Section> {
  words.words().map(word => Section.read(word) else panic("not a section"))
}

// Stands in for a book without waiting for the maker. Each section repeats one puzzle, whose answer
// is a small ring in the grid's last corner.
pub fn mock_entries(words: Str, first_seed: Int = 1) -> List<Entry> {
  var entries = List<Entry>()
  for section, asked in asking(words) {
    Section { grade, extent, count } = asked
    ring = Loop.of(extent, walk(extent.width - 3, extent.height - 3, "eesswwnn"))
      else panic("it's a loop")
    solved = solver.solve(Puzzle.fully_strung(ring), :easy) else panic("it has one answer")
    for _ in 0..count {
      recipe = Recipe { extent, grade, seed: first_seed + entries.size }
      entries.push(Entry { section, recipe, solved })
    }
  }

  entries
}
