// Short ways for tests to write their examples.
import ./grid { Direction, Extent, Square }
import ./puzzles { Puzzle }

// Lists the squares that a walk steps from. Its moves are the letters n, e, s and w.
pub fn walk(x: Int, y: Int, moves: Str) -> List<Square> {
  var squares = List<Square>(), square = Square { x, y }
  for letter in moves.bytes {
    squares.push(square)
    way = Direction.all.first_where(way => way.name[0] == letter) else panic("not a move")
    square = square.step(way)
  }

  squares
}

// Reads rows with spaces between them, where o is a white pearl, x a black one and . neither.
pub fn drawn(picture: Str) -> Puzzle {
  rows = picture.words().list()
  var puzzle = Puzzle.empty(Extent { width: rows[0].size, height: rows.size })
  for square in puzzle.extent().squares() {
    match rows[square.y][square.x] {
      'o' => puzzle.put(square, :white)
      'x' => puzzle.put(square, :black)
      else => {}
    }
  }

  puzzle
}
