// A tangle to be undone, along with the moves that tied it.
import ./fraction { Move }
import ./solver { shortest_way }
import ./tangle { Tangle, most_crossings }

pub type Puzzle {
  pub readonly setup: List<Move>,
  pub readonly start: Tangle,
  // This is the fewest moves that will free it.
  pub readonly par: Int,
}
  claim not @start.is_free()
  claim @par == shortest_way(@start.fraction).size
  // There's enough rope to free it in that many.
  claim @start.crossings.size + shortest_way(@start.fraction).count_of(:twist) <= most_crossings

// Returns none if the moves leave the lines free, or use so much rope that they couldn't be freed.
pub fn Puzzle.tied_by(setup: [Move]) -> Puzzle? {
  var start = Tangle()
  for move in setup {
    if not start.allows(move) { return none }
    start.make(move)
  }

  if start.is_free() or not has_rope_to_finish(start) { return none }
  par = shortest_way(start.fraction).size
  Puzzle { setup, start, par }
}

// Whether the shortest way from here would end before the ropes ran out.
pub fn has_rope_to_finish(tangle: Tangle) -> Bool {
  twists = shortest_way(tangle.fraction).count(move => move == :twist)
  tangle.crossings.size + twists <= most_crossings
}

// A puzzle is written with a T for each twist and an R for each rotation, as in "TTRT".
pub fn Puzzle.read(word: Str) -> Puzzle? {
  if not word.bytes.all(letter => letter is 'T' | 'R') { return none }

  // Four rotations change nothing, and a link that had thousands would take a long time to draw.
  letters = word.replace("RRRR", "")
  Puzzle.tied_by(letters.bytes.map(letter => if letter == 'T' { Move.twist } else { Move.rotate }))
}

pub fn Puzzle.word(self) -> Text {
  @setup.map(move => if move == :twist { "T" } else { "R" }).join("")
}

// A finish earns from one to three dumplings.
pub fn Puzzle.dumplings_for(self, moves: Int) -> Int {
  claim 1 <= result <= 3
  claim (result == 3) == (moves <= @par)

  if moves <= @par { 3 } else if moves - @par <= 4 { 2 } else { 1 }
}
