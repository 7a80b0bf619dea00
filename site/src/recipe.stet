// The fewest moves that tie a number. They're found from the last to the first: take away 1 while
// the number is positive, and otherwise turn back. That's the solver's method, seen in a mirror.
import big { Integer }
import ./fraction { Move }
import ./number { Number }
import ./tangle { most_crossings }

// Returns none if there isn't enough rope.
pub fn recipe_for(number: Number) -> List<Move>? {
  work_back(number.top, number.bottom, most_crossings)
}

// Giving up when the rope runs out keeps this to a few dozen steps, however long the numbers are.
fn work_back(top: Integer, bottom: Integer, rope: Int) -> List<Move>? {
  if top.is_zero() { return some([]) }
  if bottom.is_zero() { return some([:rotate]) }
  if top.negative { return (try work_back(bottom, top.neg(), rope)) + [:rotate] }
  if rope == 0 { return none }
  (try work_back(top.sub(bottom), bottom, rope - 1)) + [:twist]
}
