import ./deductions { Grade }
import ./maker
import ./model
import ./puzzles { Pearl }
import ./samples { drawn, walk }

test "a puzzle's picture has each pearl in its square, and no string" {
  svg = puzzle_svg(drawn("x... .... ..o."), "easy")
  expect svg.lines().filter(line => line.starts_with("<circle")) == [
    `<circle cx="24" cy="24" r="15" fill="black"/>`,
    `<circle cx="120" cy="120" r="15" fill="white"/>`,
  ]
  expect svg.count("<path") == 1
  expect svg.contains(`d="M48 0v144M96 0v144M144 0v144M0 48h192M0 96h192"`)
}

test "a necklace's string is one closed path through the answer's bends" {
  puzzle = drawn("x... .... .o..")
  answer = Loop.of(puzzle.extent(), walk(0, 0, "eesswwnn")) else panic("it's a loop")
  svg = necklace_svg(puzzle, answer, "easy")
  path = "M24 38Q24 24 38 24L106 24Q120 24 120 38L120 106Q120 120 106 120L38 120Q24 120 24 106Z"
  expect svg.contains("d=\"{path}\"")
  expect svg.lines().filter(line => line.contains("url(")) == [
    `<circle cx="24" cy="24" r="15" fill="url(#black)"/>`,
    `<circle cx="72" cy="120" r="15" fill="url(#white)"/>`,
  ]
}

fn square_centered_at(x: Str, y: Str) -> Square {
  (some(across), some(down)) = (x.to_int(), y.to_int()) else panic("not a point")
  expect across % 48 == 24 and down % 48 == 24
  Square { x: across / 48, y: down / 48 }
}

fn read_pearls(svg: Str, extent: Extent) -> Puzzle {
  var puzzle = Puzzle.empty(extent)
  for line in svg.lines().filter(line => line.starts_with("<circle")) {
    [_, x, _, y, _, _, _, fill, ..] = line.split('"').list() else panic("not a circle")
    pearl = Pearl.all.first_where(pearl => fill.contains(pearl.name)) else continue  // A shadow.
    puzzle.put(square_centered_at(x, y), pearl)
  }

  puzzle
}

// Each curve's control point is the center of a bend, and the string is straight between them.
fn read_string(svg: Str) -> List<Square> {
  bends = svg.split('Q').list()[1..].map(curve => {
    numbers = curve.words().list()
    square_centered_at(numbers[0], numbers[1])
  })

  var ring = List<Square>(), here = bends[bends.size - 1]
  for bend in bends {
    while here != bend {
      ring.push(here)
      here = Square { x: here.x + (bend.x - here.x).sign(), y: here.y + (bend.y - here.y).sign() }
    }
  }

  ring
}

test "read back from the pictures, the necklace answers the puzzle" {
  extent = Extent { width: 9, height: 6 }
  made = maker.make(extent, each(Grade.all), each(0..4)) else panic("no puzzle was found")
  printed = read_pearls(puzzle_svg(made.puzzle, ""), extent)
  necklace = necklace_svg(made.puzzle, made.answer, "")
  expect printed == made.puzzle and read_pearls(necklace, extent) == printed
  expect Loop.of(extent, read_string(necklace)) is not none
  expect model.is_answer(printed, read_string(necklace))
}
