import ./viewer { view, view_pasted }

// Both pictures of some recipes, of which many differ in just one of grade, width, height and seed.
fn gallery() -> List<Text> {
  var svgs = List<Text>()
  for grade in [Grade.easy, :medium] {
    for (width, height) in [(5, 5), (5, 6), (6, 5)] {
      for seed in [1, 11] {
        recipe = Recipe { extent: Extent { width, height }, grade, seed }
        solved = recipe.make()
        svgs.extend([recipe.puzzle_svg(solved), recipe.necklace_svg(solved)])
      }
    }
  }

  svgs
}

// Every picture comes after every other, and after a copy of itself.
test "pictures that are pasted into one web page each look as they do alone" {
  svgs = if each(true, false) { gallery() } else { gallery().reversed() }
  for at, pasted in view_pasted(svgs + svgs) { expect pasted == view(svgs[at % svgs.size]) }
}

// Even a part that's the same in both isn't safe to share, since a browser won't paint with one
// from a picture that's hidden.
test "no two pictures have an id in common" {
  ids = gallery().flat_map(svg => svg.split_text(` id="`).list()[1..].map(rest => rest.cut('"').0))
  expect Set.of(ids).size == ids.size
}
