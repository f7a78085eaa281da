import ./samples { drawn }

test "a walkthrough counts the deductions, and accounts for every link of the answer" {
  solved = solver.solve(drawn("x.. ... ..x"), :easy) else panic("it has one answer")
  lines = explain(solved, "sample").lines()
  expect lines[..3] == [
    "sample",
    "Deductions: {lines.size - 2} easy, 0 medium, 0 hard",
    "[easy] row 1, column 1: string to the east, as the string turns on a black pearl",
  ]
  expect lines.count(line => line.contains(": string to")) == 8
}
