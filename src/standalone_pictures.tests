import server/scenarios { run_command }
import ./deductions { Grade }
import ./grid { Direction, Square }
import ./main { with_tool }
import ./model
import ./recipes { Recipe }
import ./reader { Figure, text_bounds }
import ./samples { drawn, made, walk }
import ./viewer { Page, Point, view, view_pasted }

// These two pin the markup itself, which test/captions.sh and the tests of the commands rely on.
// The rest look at a picture through the viewer.
test "a puzzle's picture has each pearl in its square, and no string" {
  svg = puzzle_svg(drawn("x... .... ..o."), "easy")
  expect svg.lines().filter(line => line.starts_with("<circle")) == [
    `<circle cx="24" cy="24" r="15" fill="black"/>`,
    `<circle cx="120" cy="120" r="15" fill="white"/>`,
  ]
  expect svg.count("<path") == 1
  expect svg.contains(`d="M48 0v144M96 0v144M144 0v144M0 48h192M0 96h192"`)
}

test "a necklace's string is one closed path through the answer's bends" {
  puzzle = drawn("x... .... .o..")
  answer = Loop.of(puzzle.extent(), walk(0, 0, "eesswwnn")) else panic("it's a loop")
  svg = necklace_svg(puzzle, answer, "easy")
  path = "M24 38Q24 24 38 24L106 24Q120 24 120 38L120 106Q120 120 106 120L38 120Q24 120 24 106Z"
  expect svg.contains("d=\"{path}\"")
  suffix = id_suffix(answer, "easy")
  expect svg.lines().filter(line => line.contains("url(")) == [
    "<circle cx=\"24\" cy=\"24\" r=\"15\" fill=\"url(#black-{suffix})\"/>",
    "<circle cx=\"72\" cy=\"120\" r=\"15\" fill=\"url(#white-{suffix})\"/>",
  ]
}

// A picture as a person sees it. The squares are found from the rulings and the frame around them.
type Sight { page: Page, grid: Figure }

fn look_at(svg: Str, extent: Extent) -> Sight {
  shown = view(svg)
  frame = shown.shapes.find_where(shape => shape.name == "rect" and shape.get("fill") == "none")
    else panic("the grid has no frame")
  ruled = reader.empty_figure(shown.shapes[frame - 1], shown.shapes[frame])
  expect ruled.puzzle.extent() == extent and ruled.side == 48.0
  Sight { page: shown, grid: ruled }
}

// `dx` and `dy` are from the square's center, and a square's side is 1.
fn Sight.point(self, square: Square, dx: F64, dy: F64) -> Point {
  Point {
    x: @grid.frame.left + (F64(square.x) + 0.5 + dx) * @grid.side,
    y: @grid.frame.top + (F64(square.y) + 0.5 + dy) * @grid.side,
  }
}

fn Sight.stands_out(self, point: Point, contrast: F64) -> Bool {
  @page.color_at(point).contrast(@page.color_at(Point { x: 1.0, y: 1.0 })) > contrast
}

// It looks for a rim on a diagonal, away from the string, and then at the color inside.
fn Sight.pearl(self, square: Square) -> Pearl? {
  diagonal = List.filled_by(6, at => 0.15 + 0.02 * F64(at))
  if not diagonal.any(out => @stands_out(@point(square, out, out), 0.25)) { return none }
  inside = [(0.0, 0.0), (0.1, 0.0), (0.0, 0.15), (-0.2, 0.0), (0.0, -0.25), (0.2, 0.2)]
  lightness =
    inside.sum(((dx, dy)) => @page.color_at(@point(square, dx, dy)).lightness()) / F64(inside.size)
  if lightness > 0.75 { return :white }
  if lightness < 0.35 { :black } else { panic("a pearl is gray") }
}

// It looks between the rim of a pearl and the side of the square.
fn Sight.has_string(self, square: Square, way: Direction) -> Bool {
  @stands_out(@point(square, 0.42 * F64(way.dx), 0.42 * F64(way.dy)), 0.25)
}

// Each circle has to be centered in its square, unless it's a shadow.
fn Sight.puzzle(self) -> Puzzle {
  var puzzle = copy @grid.puzzle
  for shape in @page.shapes {
    if shape.name != "circle" or shape.get("fill") == shadow { continue }
    square = @grid.square_centered_at(shape.place("cx", "cy"))
    puzzle.put(square, @pearl(square) else panic("a pearl doesn't show"))
  }

  puzzle
}

fn Sight.string(self) -> List<Square> {
  thread =
    @page.shapes.first_where(shape => shape.get("stroke") == gold) else panic("there's no thread")
  @grid.squares_along(thread)
}

test "read back from the pictures, the necklace answers the puzzle" {
  extent = Extent { width: 9, height: 6 }
  solved = made(9, 6, each(Grade.all), each(0..4))
  printed = look_at(puzzle_svg(solved.puzzle, ""), extent).puzzle()
  necklace = look_at(necklace_svg(solved.puzzle, solved.answer, ""), extent)
  expect printed == solved.puzzle and necklace.puzzle() == printed
  expect Loop.of(extent, necklace.string()) is not none
  expect model.is_answer(printed, necklace.string())
}

fn links_of(ring: [Square]) -> Set<(Square, Square)> {
  var links = Set<(Square, Square)>()
  for at, square in ring {
    links.extend([(square, ring[(at + 1) % ring.size]), (ring[(at + 1) % ring.size], square)])
  }

  links
}

test "to the eye, each pearl has its color and square, and only the necklace has the answer" {
  (width, height) = each((3, 8), (9, 4), (5, 7))
  solved = made(width, height, :easy, 1)
  (svg, links) = if each(true, false) {
    (necklace_svg(solved.puzzle, solved.answer, ""), links_of(solved.answer.squares))
  } else {
    (puzzle_svg(solved.puzzle, ""), links_of([]))
  }

  expect Pearl.all.all(
    pearl => solved.puzzle.pearl_squares().any(square => solved.puzzle.pearl(square) == pearl)
  )
  sight = look_at(svg, solved.puzzle.extent())
  for square in solved.puzzle.extent().squares() {
    expect sight.pearl(square) == solved.puzzle.pearl(square)
    for way in Direction.all {
      expect sight.has_string(square, way) == links.has((square, square.step(way)))

      // Each side is ruled, which shows best beside where the string would cross it.
      (dx, dy) = (F64(way.dx), F64(way.dy))
      expect sight.stands_out(sight.point(square, 0.5 * dx + 0.3 * dy, 0.5 * dy + 0.3 * dx), 0.05)
    }
  }
}

test "the grid lies within the page, below a caption that can be read" {
  extent = Extent { width: each(3, 6, 7, 40), height: each(3, 60) }
  caption = "medium · {extent.width} × {extent.height} · seed {Int.max_value()}"
  string = Loop.of(extent, walk(0, 0, "eesswwnn")) else panic("it's a loop")
  puzzle = Puzzle.fully_strung(string)
  sight = look_at(each(puzzle_svg(puzzle, caption), necklace_svg(puzzle, string, caption)), extent)
  far = sight.point(Square { x: extent.width - 1, y: extent.height - 1 }, 0.5, 0.5)
  expect sight.grid.frame.left >= 10.0
  expect far.x <= sight.page.width - 10.0 and far.y <= sight.page.height - 10.0

  expect sight.page.texts.map(((_, words)) => words) == ["A String of Pearls", caption]
  var top = 0.0
  for (text, words) in sight.page.texts {
    bounds = text_bounds(text, words)
    expect text.get("text-anchor") == "middle" and text.number("font-size") >= 10.0
    expect bounds.left >= 0.0 and bounds.right <= sight.page.width and bounds.top >= top
    ink = viewer.Color.named(text.get("fill") else "black")
    expect ink.contrast(sight.page.color_at(text.place())) > 0.5
    top = bounds.bottom
  }

  expect sight.grid.frame.top > top
}

// Both pictures of some recipes, of which many differ in just one of grade, width, height and seed.
fn gallery() -> List<Text> {
  var svgs = List<Text>()
  for grade in [Grade.easy, :medium] {
    for (width, height) in [(5, 5), (5, 6), (6, 5)] {
      for seed in [1, 11] {
        recipe = Recipe { extent: Extent { width, height }, grade, seed }
        solved = recipe.make()
        svgs.extend([recipe.puzzle_svg(solved), recipe.necklace_svg(solved)])
      }
    }
  }

  svgs
}

// Every picture comes after every other, and after a copy of itself.
test "pictures that are pasted into one web page each look as they do alone" {
  svgs = if each(true, false) { gallery() } else { gallery().reversed() }
  for at, pasted in view_pasted(svgs + svgs) { expect pasted == view(svgs[at % svgs.size]) }
}

// Even a part that's the same in both isn't safe to share, since a browser won't paint with one
// from a picture that's hidden.
test "no two pictures have an id in common" {
  ids = gallery().flat_map(viewer.ids)
  expect ids.size > 0 and Set.of(ids).size == ids.size
}

test "two necklaces in one web page each show their own string" with scenarios {
  with_tool(() => {
    svgs = [1, 2].map(seed => run_command("necklace --grade easy --width 6 --seed {seed}").stdout)
    expect view_pasted(svgs)[1] == view(svgs[1])
  })
}
