import ./samples { drawn, walk }

test "black pearls in opposite corners force the border" {
  work = work_on(drawn("x.. ... ..x"))
  expect work.answer()?.squares == walk(0, 0, "eesswwnn")
}

test "a puzzle that has several answers is left unsolved" {
  expect work_on(drawn(each("... ... ...", "x.. ... ...", ".o. ... ..."))).answer() is none
}

test "a puzzle that has no answer ends in a contradiction" {
  expect work_on(drawn("o.. ... ...")) fails Contradiction {}
  expect work_on(drawn("... .x. ...")) fails Contradiction {}
  expect work_on(drawn("x.xx.x ...... x.xx.x")) fails Contradiction {}  // It would take two loops.
}
