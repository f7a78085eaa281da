import ./samples { drawn }

const middle = Square { x: 2, y: 2 }

test "each pattern rules out its link" {
  expect find(Board(drawn("..... ..... .ooo. ..... .....")))
    == Deduction(:three_whites, middle, :east, :gap)
  expect find(Board(drawn("..... ..... ..x.. ..x.. .....")))
    == Deduction(:two_blacks, middle, :south, :gap)
  expect find(Board(drawn("..... .o.o. ..x.. ..... .....")))
    == Deduction(:black_between_whites, middle, :north, :gap)
}

test "part of a pattern rules out nothing" {
  expect find(Board(drawn("..... ..... .oo.. ..... ....."))) is none
  expect find(Board(drawn("..... .o... ..x.. ...o. ....."))) is none
}
