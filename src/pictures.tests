import ./samples { drawn, walk }

test "a puzzle's picture has each pearl in its square, and no string" {
  svg = puzzle_svg(drawn("x... .... ..o."), "easy")
  expect svg.lines().filter(line => line.starts_with("<circle")) == [
    `<circle cx="24" cy="24" r="15" fill="black"/>`,
    `<circle cx="120" cy="120" r="15" fill="white"/>`,
  ]
  expect svg.count("<path") == 1
  expect svg.contains(`d="M48 0v144M96 0v144M144 0v144M0 48h192M0 96h192"`)
}

test "a necklace's string is one closed path through the answer's bends" {
  puzzle = drawn("x... .... .o..")
  answer = Loop.of(puzzle.extent(), walk(0, 0, "eesswwnn")) else panic("it's a loop")
  svg = necklace_svg(puzzle, answer, "easy")
  path = "M24 38Q24 24 38 24L106 24Q120 24 120 38L120 106Q120 120 106 120L38 120Q24 120 24 106Z"
  expect svg.contains("d=\"{path}\"")
  expect svg.lines().filter(line => line.contains("url(")) == [
    `<circle cx="24" cy="24" r="15" fill="url(#black)"/>`,
    `<circle cx="72" cy="120" r="15" fill="url(#white)"/>`,
  ]
}
