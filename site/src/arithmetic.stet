// The words of the hint: what each move does to the fraction, and which is best.
import ./fraction { Fraction, Move }
import ./knot { knot_of }
import ./puzzle { has_rope_to_finish }
import ./solver { shortest_way }
import ./tangle { Tangle }

pub table title_of(move: Move) -> Str {
  :twist  => "Twist"
  :rotate => "Rotate"
}

// Such as "−1 ÷ (2/3) = −3/2".
pub fn sum_for(move: Move, fraction: Fraction) -> Text {
  (before, after) = (fraction.label(), fraction.after(move).label())
  match move {
    :twist => "{before} + 1 = {after}"
    :rotate if fraction.bottom == 1 and fraction.top >= 0 => "−1 ÷ {before} = {after}"
    :rotate => "−1 ÷ ({before}) = {after}"
  }
}

const free_advice = "It's zero, so the lines are free."
const undo_advice = "Undo. The shortest way from here needs more rope than is left."

pub fn advice_for(tangle: Tangle) -> Text {
  claim (result == free_advice) == (tangle.fraction.top == 0)
  claim (result == undo_advice) == not knot_of(tangle).can_be_freed()

  way = shortest_way(tangle.fraction)
  move = way.first() else return free_advice
  if not has_rope_to_finish(tangle) { return undo_advice }

  "{title_of(move)}, since {reason_for(move, tangle.fraction)}. {way.size.with_noun("move", "moves")} to go."
}

// Why this move is the best one.
pub fn reason_for(move: Move, fraction: Fraction) -> Str {
  match move {
    :twist => "adding 1 takes a negative number up toward zero"
    :rotate if fraction.is_infinite() => "no twist can change 1/0"
    :rotate => "adding 1 takes a positive number away from zero"
  }
}
