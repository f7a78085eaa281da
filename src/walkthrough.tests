import ./boards { Mark }
import ./deductions { Technique }
import ./grid { Direction, Square }
import ./samples { drawn, every_technique }

test "a walkthrough counts the deductions, and accounts for every link of the answer" {
  solved = solver.solve(drawn("x.. ... ..x"), :easy) else panic("it has one answer")
  lines = explain(solved, "sample").lines()
  expect lines[..3] == [
    "sample",
    "Deductions: {lines.size - 2} easy, 0 medium, 0 hard",
    "[easy] row 1, column 1: string to the east, as the string turns on a black pearl",
  ]
  expect lines.count(line => line.contains(": string to")) == 8
}

test "rows count down the page and columns across it, and north is up" {
  solved = solver.solve(drawn("x... .... ...x"), :easy) else panic("it has one answer")
  lines = explain(solved, "sample").lines()
  expect lines.has(
    "[easy] row 3, column 4: string to the north, as the string turns on a black pearl"
  )
  expect lines.has(
    "[easy] row 3, column 3: string to the west, as the string runs straight on both sides of a black pearl"
  )
}

// The words are written out again here, so that two reasons can't change places unnoticed.
table meaning(grade: Str, reason: Str) -> Technique? {
  "easy"   | "the string can't branch"               => :no_branch
  "easy"   | "the string can't end"                  => :no_dead_end
  "easy"   | "the string runs straight through a white pearl" => :white_straight
  "easy"   | "the string turns beside a white pearl" => :white_turn
  "easy"   | "the string turns on a black pearl"     => :black_turn
  "easy"   | "the string runs straight on both sides of a black pearl" => :black_straight
  "easy"   | "closing the loop here would leave a pearl out" => :early_loop
  "medium" | "the string can't run along three white pearls in a row" => :three_whites
  "medium" | "black pearls that touch point away from each other" => :two_blacks
  "medium" | "a black pearl points away from two white ones on its diagonals" => :black_between_whites
  "medium" | "guessing the opposite soon ends in a contradiction" => :short_guess
  "hard"   | "guessing the opposite ends in a contradiction after a long chain" => :long_guess
  _        | _                                       => none
}

fn read_step(line: Str) -> Deduction? {
  (grade, rest) = (try line.strip_prefix("[")).cut_text("] row ")
  (row, after_row) = (try rest).cut_text(", column ")
  (column, after_column) = (try after_row).cut_text(": ")
  (verdict, after_verdict) = (try after_column).cut_text(" to the ")
  (way, reason) = (try after_verdict).cut_text(", as ")
  mark: Mark = match verdict {
    "string" => :string
    "no string" => :gap
    else => return none
  }

  square = Square { x: (try column.to_int()) - 1, y: (try row.to_int()) - 1 }
  Deduction(try meaning(grade, try reason), square, try Direction.from_name(way), mark)
}

test "read back, a walkthrough has each step in order, and the count of each grade" {
  solved = solver.solve(drawn(each(every_technique)), :hard) else panic("it has one answer")
  lines = explain(solved, "sample").lines()
  expect lines[2..].map(line => read_step(line) else panic("not a step: {line}")) == solved.steps
  counts =
    ["[easy]", "[medium]", "[hard]"].map(label => lines.count(line => line.starts_with(label)))
  expect lines[1] == "Deductions: {counts[0]} easy, {counts[1]} medium, {counts[2]} hard"
}
