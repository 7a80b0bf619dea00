// The hint's words: what each move would do to the fraction, and which one to make.
import ./fraction { Fraction, Move }
import ./puzzle { has_rope_to_finish }
import ./solver { shortest_way }
import ./tangle { Tangle }

// Such as "−1 ÷ (2/3) = −3/2".
pub fn sum_for(move: Move, fraction: Fraction) -> Text {
  (before, after) = (fraction.label(), fraction.after(move).label())
  match move {
    :twist => "{before} + 1 = {after}"
    :rotate if fraction.bottom == 1 and fraction.top >= 0 => "−1 ÷ {before} = {after}"
    :rotate => "−1 ÷ ({before}) = {after}"
  }
}

pub fn advice_for(tangle: Tangle) -> Text {
  way = shortest_way(tangle.fraction)
  move = way.first() else return "It's zero, so the lines are free."
  if not has_rope_to_finish(tangle) {
    return "Undo. The shortest way from here needs more rope than is left."
  }

  reason = match move {
    :twist => "Twist, since adding 1 takes a negative number up toward zero."
    :rotate if tangle.fraction.is_infinite() => "Rotate, since no twist can change 1/0."
    :rotate => "Rotate, since adding 1 takes a positive number away from zero."
  }

  "{reason} {way.size.with_noun("move", "moves")} to go."
}
