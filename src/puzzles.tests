import ./model
import ./samples { drawn, walk }

test "the model finds the known numbers of loops on empty grids (OEIS A140517)" {
  expect model.answers(drawn("... ... ...")).size == 13
  expect model.answers(drawn(".... .... .... ....")).size == 213
}

test "a white site is straight and beside a bend, and a black one is a bend between straights" {
  ring = walk(0, 0, "eeeesswswwwnnn")
  string = Loop.of(Extent { width: 5, height: 4 }, ring) else panic("it's a loop")
  expect Puzzle.fully_strung(string) == drawn("xo.ox o...o o.... xoo..")
}

test "a pearl accepts the same loops as in the model" {
  empty = drawn(".... .... .... ....")
  for ring in model.answers(empty) {
    string = Loop.of(empty.extent(), ring) else panic("the model only lists loops")
    for square in empty.extent().squares() {
      for pearl in Pearl.all {
        var puzzle = copy empty
        puzzle.put(square, pearl)
        expect puzzle.accepts(string) == model.is_answer(puzzle, ring)
      }
    }
  }
}
