type Short = Int where 2 <= it <= 9

test "however it's reshaped, the whole outline is one loop" (
  width: Short,
  height: Short,
  seed: u32,
) {
  extent = Extent { width, height }
  var rng = random.new(seed)
  var shape = Shape.grown(extent, edit rng)
  for _ in 0..5 {
    on_outline =
      extent.squares().count(square => Direction.all.any(way => shape.leaves(square, way)))
    expect shape.outline().squares.size == on_outline
    shape.reshape(extent.squares(), 2, edit rng)
  }
}

test "a grown loop fills most of the grid, and has sites of both colors" {
  var rng = random.new(each(0..10))
  string = Shape.grown(Extent { width: 10, height: 10 }, edit rng).outline()
  sites = List.filled_by(string.squares.size, at => puzzles.site(string, at))
  expect string.squares.size >= 60
  expect sites.count(site => site == :white) >= 10
  expect sites.count(site => site == :black) >= 3
}
