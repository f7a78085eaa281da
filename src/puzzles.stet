// Pearls, and what they ask of the string.
import ./grid { Extent, Grid, Square }
import ./loops { Loop, after, prior }
import ./rules

pub type Pearl = white | black

pub type Puzzle { pearls: Grid<Pearl?> }

pub fn Puzzle.empty(extent: Extent) -> Puzzle { Puzzle { pearls: grid.filled(extent, none) } }

pub fn Puzzle.extent(self) -> Extent { @pearls.extent }

// There are no pearls off the grid.
pub fn Puzzle.pearl(self, square: Square) -> Pearl? {
  if @extent().has(square) { @pearls.at(square) } else { none }
}

pub fn Puzzle.put(edit self, square: Square, pearl: Pearl?) {
  require @extent().has(square)
  claim @extent() == (old self).extent()
  claim every other: Square {
    @pearl(other) == if other == square { pearl } else { (old self).pearl(other) }
  }

  @pearls.put(square, pearl)
}

pub fn Puzzle.without(self, square: Square) -> Puzzle {
  claim result.extent() == @extent()
  claim every other: Square {
    result.pearl(other) == if other == square { none } else { @pearl(other) }
  }

  var thinner = copy self
  thinner.put(square, none)
  thinner
}

pub fn Puzzle.pearl_squares(self) -> List<Square> {
  claim every square: Square { result.has(square) == (@pearl(square) is not none) }

  @extent().squares().filter(square => @pearl(square) is not none)
}

// Finds a pearl that's in none of these squares.
pub fn Puzzle.pearl_outside(self, squares: [Square]) -> Square? {
  claim if result is some(found) { @pearl(found) is not none and not squares.has(found) }

  for y in 0..@extent().height {
    for x in 0..@extent().width {
      square = Square { x, y }
      if @pearl(square) is not none and not squares.has(square) { return square }
    }
  }

  none
}

// Returns the pearl that the string could carry at this position, if there is one.
pub fn site(string: Loop, at: Size) -> Pearl? {
  require at < string.squares.size
  claim rules.satisfies(string, string.squares[at], result)

  size = string.squares.size
  proof rules.links_at(string, at)
  proof rules.links_at(string, prior(size, at))
  proof rules.links_at(string, after(size, at))
  bends_beside = string.bends_at(prior(size, at)) or string.bends_at(after(size, at))
  pearl_for(string.bends_at(at), bends_beside)
}

pub table pearl_for(bends_here: Bool, bends_beside: Bool) -> Pearl? {
  false | true  => :white
  true  | false => :black
  _     | _     => none
}

// Makes the puzzle that has a pearl on every site that the string offers.
pub fn Puzzle.fully_strung(string: Loop) -> Puzzle {
  claim rules.is_answer(result, string)

  var puzzle = Puzzle.empty(string.extent)
  for at, square in string.squares { puzzle.put(square, site(string, at)) }

  puzzle
}

// Says whether the string threads every pearl in the way that its color demands.
pub fn Puzzle.accepts(self, string: Loop) -> Bool {
  claim if result { rules.is_answer(self, string) }

  sites = Puzzle.fully_strung(string)
  string.extent == @extent()
    and @pearl_squares().all(square => sites.pearl(square) == @pearl(square))
}
