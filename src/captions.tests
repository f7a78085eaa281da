// A caption has to remake its puzzle and its answer in every version (NOTES.md, rule 10). These are
// a quick sample, and test/captions.txt has many more.
import codec
import sha256
import ./deductions { Grade }
import ./samples { made }

// Hashes the squares of each puzzle's pearls and of its answer's bends, which fix the whole loop.
// It's the same fingerprint that test/captions.sh reads from the pictures.
fn fingerprint(grade: Grade, width: Int, height: Int, first_seed: Int, count: Int) -> Text {
  var text = ""
  for seed in first_seed..first_seed + count {
    solved = made(width, height, grade, seed)
    var lines = List<Text>()
    for square in solved.puzzle.extent().squares() {
      if solved.puzzle.pearl(square) is some(pearl) {
        lines.push("{pearl} {square.x} {square.y}\n")
      }
    }

    for at, square in solved.answer.squares {
      if solved.answer.bends_at(at) { lines.push("bend {square.x} {square.y}\n") }
    }

    text.add(lines.sorted().join(""))
  }

  codec.hex(sha256.sha256(text)[..8])
}

// Never change a row. If one stops matching, the edit to the program has to go.
test "captions still give the puzzles and answers that were printed" {
  set_time_limit(120s)
  (grade, width, height, count, recorded) = each(
    (Grade.easy, 6, 6, 20, "b545b094ab9387b9"),
    (Grade.easy, 10, 10, 10, "2c4591ac40927851"),
    (Grade.easy, 5, 9, 10, "996e0b1a9d945246"),
    (Grade.easy, 12, 7, 10, "37ec5f4b7727e04d"),
    (Grade.medium, 6, 6, 20, "25f63f33c296021d"),
    (Grade.medium, 10, 10, 10, "8dc319971bff51aa"),
    (Grade.medium, 5, 9, 10, "44629eb111296e18"),
    (Grade.medium, 12, 7, 10, "bf12c8888a36fd6d"),
    (Grade.hard, 6, 6, 10, "dcaeb80fba26300f"),
    (Grade.hard, 10, 10, 3, "94fca05e05a7289e"),
    (Grade.hard, 5, 9, 10, "9010ce9335114754"),
    (Grade.hard, 12, 7, 3, "01883ad1e1f663de"),
  )
  expect fingerprint(grade, width, height, 1000, count) == recorded
}
