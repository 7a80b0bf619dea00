// A tangle to be undone, along with the moves that tied it.
import ./fraction { Move }
import ./knot { Knot, knot_of, tied, tied_in_two_parts }
import ./solver { frees_the_knot, shortest_way }
import ./tangle { Tangle, most_crossings }

pub type Puzzle {
  pub readonly setup: List<Move>,
  pub readonly start: Tangle,
  // This is the fewest moves that will free it.
  pub readonly par: Int,
}
  // It's drawn from `setup` and counted from `start`, and those are the same tangle.
  claim knot_of(@start) == tied(@setup)
  claim not @start.is_free()
  claim @par == shortest_way(@start.fraction).size
  // There's enough rope to free it in that many.
  claim @start.crossings.size + shortest_way(@start.fraction).count_of(:twist) <= most_crossings
  // The same, said of the tangle itself and without the solver.
  claim any way: List<Move> { way.size == @par and knot_of(@start).is_freed_by(way) }
  claim every moves: List<Move> {
    knot_of(@start).after_all(moves).top != 0 or @par <= moves.size
  }

// Whether there's something to undo, and enough rope to undo it.
pub spec fn is_playable(knot: Knot) -> Bool { knot.top != 0 and knot.can_be_freed() }

// Returns none if the moves leave the lines free, or use so much rope that they couldn't be freed.
pub fn Puzzle.tied_by(setup: [Move]) -> Puzzle? {
  claim (result is not none) == is_playable(tied(setup))
  claim if result is some(puzzle) { puzzle.setup == setup }
  claim never panics except ["deep recursion"]

  var start = Tangle()
  for i, move in setup {
    invariant knot_of(start) == tied(setup[..i])

    if not start.allows(move) { return none }
    start.make(move)
  }

  if start.is_free() or not has_rope_to_finish(start) { return none }
  way = shortest_way(start.fraction)
  proof frees_the_knot(way, knot_of(start))
  prove knot_of(start).is_freed_by(way)

  // Moves that free the tangle take its fraction to zero, so they're no shorter than the solver's.
  prove every moves: List<Move> {
    knot_of(start).after_all(moves).top != 0 or way.size <= moves.size
  } by {
    frees_the_knot(moves, knot_of(start))
  }

  Puzzle { setup, start, par: way.size }
}

// Whether the shortest way from here would end before the ropes ran out.
pub fn has_rope_to_finish(tangle: Tangle) -> Bool {
  // If it wouldn't, no other way would.
  claim result == knot_of(tangle).can_be_freed()

  way = shortest_way(tangle.fraction)
  twists = way.count(move => move == :twist)
  proof frees_the_knot(way, knot_of(tangle))

  // Any other way takes at least as many twists.
  prove every moves: List<Move> {
    not knot_of(tangle).is_freed_by(moves) or twists <= moves.count_of(:twist)
  } by {
    frees_the_knot(moves, knot_of(tangle))
  }

  tangle.crossings.size + twists <= most_crossings
}

// A puzzle is written with a T for each twist and an R for each rotation, as in "TTRT".
pub spec fn moves_in(word: [u8]) -> [Move] {
  word.map(letter => if letter == 'T' { Move.twist } else { Move.rotate })
}

spec fn is_spelled_right(word: [u8]) -> Bool {
  every letter in word { letter is 'T' | 'R' }
}

// Four rotations change nothing, and a link that had thousands would take a long time to draw.
pub fn without_full_turns(word: Str) -> Text { word.replace("RRRR", "") }

pub fn Puzzle.read(word: Str) -> Puzzle? {
  claim (result is not none)
    == (is_spelled_right(word.bytes) and is_playable(tied(moves_in(word.bytes))))
  claim if result is some(puzzle) { knot_of(puzzle.start) == tied(moves_in(word.bytes)) }
  claim never panics except ["deep recursion"]

  if not word.bytes.all(letter => letter is 'T' | 'R') { return none }

  letters = without_full_turns(word)
  proof full_turns_change_nothing([], word.bytes)
  Puzzle.tied_by(letters.bytes.map(letter => if letter == 'T' { Move.twist } else { Move.rotate }))
}

pub fn Puzzle.word(self) -> Text {
  claim is_spelled_right(result.bytes) and moves_in(result.bytes) == @setup

  var word = ""
  for move in @setup {
    word.push(if move == :twist { 'T' } else { 'R' })
  }

  word
}

// A link gives back the tangle that was shared, with the same fewest moves.
pub proof fn word_reads_back(shared: Puzzle) {
  claim if shared.word() returns word {
    if Puzzle.read(word) returns read_back {
      read_back is some(puzzle) and puzzle.start == shared.start and puzzle.par == shared.par
    }
  }
}

pub proof fn full_turns_change_nothing(setup: [Move], word: [u8]) {
  claim tied(setup + moves_in(word.replace("RRRR", ""))) == tied(setup + moves_in(word))
  decreases word.size

  at = word.find_bytes("RRRR") else return
  (head, rest) = (setup + moves_in(word[..at]), word[at + 4..])
  full_turns_change_nothing(head, rest)
  turn: [Move] = [:rotate, :rotate, :rotate, :rotate]
  prove moves_in(word) == moves_in(word[..at]) + turn + moves_in(rest)
  prove setup + moves_in(word.replace("RRRR", "")) == head + moves_in(rest.replace("RRRR", ""))
  tied_in_two_parts(head, moves_in(rest))
  tied_in_two_parts(head, turn)
  tied_in_two_parts(head + turn, moves_in(rest))
  prove tied(head).after_all(turn) == tied(head)
}

// So dropping full turns a second time gives the same word.
pub proof fn no_full_turn_is_left(word: [u8]) {
  claim word.replace("RRRR", "").find_bytes("RRRR") is none
  claim every letter in word.replace("RRRR", "") { word.has(letter) }
  decreases word.size

  at = word.find_bytes("RRRR") else return
  no_full_turn_is_left(word[at + 4..])
  prove at == 0 or word[at - 1] != 'R'
}

// A finish earns from one to three dumplings.
pub fn Puzzle.dumplings_for(self, moves: Int) -> Int {
  claim 1 <= result <= 3
  claim (result == 3) == (moves <= @par)

  if moves <= @par { 3 } else if moves - @par <= 4 { 2 } else { 1 }
}
