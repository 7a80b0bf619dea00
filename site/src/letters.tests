// Moves, written with a T for each twist and an R for each rotation. The tests' plain models use
// this, so it shares no code with the page but Move.
import ./fraction { Move }

pub fn moves_for(letters: Str) -> List<Move> {
  letters.bytes.map(letter => if letter == 'T' { Move.twist } else { Move.rotate })
}

// Repeats the letters until they've made 30 crossings, which takes all the rope.
pub fn crowded_with(letters: Str) -> List<Move> {
  moves_for(letters.repeat(30 / letters.bytes.count(letter => letter == 'T')))
}

expect moves_for("TRR") == [Move.twist, :rotate, :rotate]
expect crowded_with("TTR") == moves_for("TTR".repeat(15))
