// Puts a puzzle's deductions into words, to show where its grade comes from.
import ./deductions { Deduction, Grade }
import ./solver { Solved }

// Rows and columns count from 1, at the top left.
fn describe(step: Deduction) -> Text {
  verdict = if step.mark == :string { "string" } else { "no string" }
  place = "row {step.square.y + 1}, column {step.square.x + 1}"
  "[{step.technique.grade}] {place}: {verdict} to the {step.way}, as {step.technique.reason}"
}

pub fn explain(solved: Solved, caption: Str) -> Text {
  tally =
    Grade.all.map(grade => "{solved.steps.count(step => step.technique.grade == grade)} {grade}")
  var text = "{caption}\nDeductions: {tally.join(", ")}\n"
  for step in solved.steps { text.add("{describe(step)}\n") }

  text
}
