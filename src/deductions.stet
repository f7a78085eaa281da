// The kinds of reasoning that solve a puzzle, and how hard each one is.
import ./boards { Board, Mark }
import ./grid { Direction, Square }
import ./loops { Loop }

pub type Grade = easy | medium | hard

pub fn Grade.allows(self, technique: Technique) -> Bool { Int(technique.grade) <= Int(self) }

pub table Technique    | grade: Grade | reason: Str {
  no_branch            | :easy        | "the string can't branch"
  no_dead_end          | :easy        | "the string can't end"
  white_straight       | :easy        | "the string runs straight through a white pearl"
  white_turn           | :easy        | "the string turns beside a white pearl"
  black_turn           | :easy        | "the string turns on a black pearl"
  black_straight       | :easy        | "the string runs straight on both sides of a black pearl"
  early_loop           | :easy        | "closing the loop here would leave a pearl out"
  three_whites         | :medium      | "the string can't run along three white pearls in a row"
  two_blacks           | :medium      | "black pearls that touch point away from each other"
  black_between_whites | :medium      | "a black pearl points away from two white ones on its diagonals"
  short_guess          | :medium      | "guessing the opposite soon ends in a contradiction"
  long_guess           | :hard        | "guessing the opposite ends in a contradiction after a long chain"
}

pub fn Technique.is_guess(self) -> Bool { self is :short_guess | :long_guess }

// Says that the link which leaves `square` by `way` has to have this mark.
pub data Deduction { technique: Technique, square: Square, way: Direction, mark: Mark }
  where mark != :unknown

pub fn Deduction.new(
  technique: Technique,
  square: Square,
  way: Direction,
  mark: Mark,
) -> Deduction {
  Deduction { technique, square, way, mark }
}

pub spec fn Deduction.is_true_of(self, string: Loop) -> Bool {
  boards.is_right(@mark, string, @square, @way)
}

// It's true of every answer that the board still allows.
pub spec fn Deduction.follows_from(self, board: Board) -> Bool {
  every string: Loop {
    if board.allows(string) { @is_true_of(string) }
  }
}
