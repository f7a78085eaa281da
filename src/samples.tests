// Short ways for tests to write their examples.
import ./grid { Direction, Square }

// Lists the squares that a walk steps from. Its moves are the letters n, e, s and w.
pub fn walk(x: Int, y: Int, moves: Str) -> List<Square> {
  var squares = List<Square>(), square = Square { x, y }
  for letter in moves.bytes {
    squares.push(square)
    way = Direction.all.first_where(way => way.name[0] == letter) else panic("not a move")
    square = square.step(way)
  }

  squares
}
