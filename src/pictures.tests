import ./samples { drawn }

test "a puzzle's picture has each pearl in its square, and no string" {
  svg = puzzle_svg(drawn("x... .... ..o."), "easy")
  expect svg.lines().filter(line => line.starts_with("<circle")) == [
    `<circle cx="24" cy="24" r="15" fill="black"/>`,
    `<circle cx="120" cy="120" r="15" fill="white"/>`,
  ]
  expect svg.count("<path") == 1
  expect svg.contains(`d="M48 0v144M96 0v144M144 0v144M0 48h192M0 96h192"`)
}
