// The fewest moves that tie a number. They're found from the last to the first: take away 1 while
// the number is positive, and otherwise turn back. That's the solver's method, seen in a mirror.
import big { Integer }
import ./fraction { Move }
import ./knot { tied, tied_in_two_parts }
import ./number { Number }
import ./play { Play, moves_of }
import ./solver { distance, frees, none_is_shorter, none_twists_less, twists_to_go }
import ./tangle { most_crossings }

// Whether the moves take two separate lines to top/bottom, which needn't be in lowest terms.
spec fn ties(moves: [Move], top: Int, bottom: Int) -> Bool {
  tied(moves).top * bottom == top * tied(moves).bottom
}

// Whether they tie the number, and no moves do it in fewer.
spec fn is_recipe(moves: [Move], number: Number) -> Bool {
  (top, bottom) = (number.top.value(), number.bottom.value())
  ties(moves, top, bottom)
    and every other: List<Move> { not ties(other, top, bottom) or moves.size <= other.size }
}

// Whether some moves tie it before the ropes run out.
spec fn can_be_tied(number: Number) -> Bool {
  any moves: List<Move> {
    ties(moves, number.top.value(), number.bottom.value()) and tied(moves).crossings.size <= 30
  }
}

pub type Refusal = not_a_number | not_enough_rope

// The workshop at rest, with the fewest moves that tie the number that was typed.
pub fn workshop_for(text: Str) -> Play fails Refusal {
  claim if succeeds { result.order == :workshop and not result.is_moving() }
  claim if Number.read(text) returns typed {
    match typed {
      none => fails :not_a_number
      some(number) if can_be_tied(number) => succeeds and is_recipe(moves_of(result.round), number)
      some(_) => fails :not_enough_rope
    }
  }

  number = Number.read(text) else fail Refusal.not_a_number
  moves = recipe_for(number) else fail Refusal.not_enough_rope
  prove every count in 0..=moves.size {
    tied([]).after_all(moves[..count]).crossings.size <= 30
  } by {
    tied_in_two_parts([], moves[..count])
  }

  Play.restored(:workshop, moves)
}

fn recipe_for(number: Number) -> List<Move>? {
  claim (result is not none) == can_be_tied(number)
  claim if result is some(moves) { is_recipe(moves, number) and moves.count_of(:twist) <= 30 }

  spec top = number.top.value()
  spec bottom = number.bottom.value()
  prove every moves: List<Move> {
    not ties(moves, top, bottom)
      or (distance(-top, bottom) <= moves.size
        and twists_to_go(-top, bottom) <= moves.count_of(:twist))
  } by {
    if ties(moves, top, bottom) { none_does_better(moves, top, bottom) }
  }

  work_back(number.top, number.bottom, most_crossings)
}

// Giving up when the rope runs out keeps this to a few dozen steps, however long the numbers are.
fn work_back(top: Integer, bottom: Integer, rope: Int) -> List<Move>? {
  proved require bottom.value() >= 0 and rope >= 0
  spec twists = twists_to_go(-top.value(), bottom.value())
  claim (result is not none) == (twists <= rope)
  claim if result is some(moves) {
    ties(moves, top.value(), bottom.value())
      and moves.size == distance(-top.value(), bottom.value())
      and moves.count_of(:twist) == twists
  }

  claim terminates
  decreases distance(-top.value(), bottom.value())

  if top.is_zero() { return some([]) }
  if bottom.is_zero() { return some([:rotate]) }
  if top.negative { return (try work_back(bottom, top.neg(), rope)) + [:rotate] }
  if rope == 0 { return none }
  (try work_back(top.sub(bottom), bottom, rope - 1)) + [:twist]
}

// Moves that tie a number would, in reverse order, free its negative.
proof fn reversal_frees_the_mirror(moves: [Move], top: Int, bottom: Int) {
  claim ties(moves, top, bottom) == frees(moves.reversed(), -top, bottom)
  decreases moves.size

  last = moves.last() else return
  earlier = moves[..moves.size - 1]
  match last {
    :twist => reversal_frees_the_mirror(earlier, top - bottom, bottom)
    :rotate if top < 0 => reversal_frees_the_mirror(earlier, bottom, -top)
    :rotate => reversal_frees_the_mirror(earlier, -bottom, top)
  }
}

// So what's proved of the solver's way holds of a recipe.
proof fn none_does_better(moves: [Move], top: Int, bottom: Int) {
  require bottom >= 0 and ties(moves, top, bottom)
  claim distance(-top, bottom) <= moves.size
    and twists_to_go(-top, bottom) <= moves.count_of(:twist)

  if bottom == 0 { return }
  reversal_frees_the_mirror(moves, top, bottom)
  none_is_shorter(moves.reversed(), -top, bottom)
  none_twists_less(moves.reversed(), -top, bottom)
}
