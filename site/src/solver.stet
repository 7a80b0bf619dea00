// The shortest way to free a tangle: twist while its fraction is negative, and otherwise rotate.
import ./fraction { Fraction, Move }

// Returns moves that take the fraction to zero. No other moves do it in fewer.
pub fn shortest_way(start: Fraction) -> List<Move> {
  claim frees(result, start.top, start.bottom)
  claim every moves: List<Move> {
    not frees(moves, start.top, start.bottom) or result.size <= moves.size
  }

  claim result.size == distance(start.top, start.bottom)

  prove every moves: List<Move> {
    not frees(moves, start.top, start.bottom) or distance(start.top, start.bottom) <= moves.size
  } by {
    none_is_shorter(moves, start.top, start.bottom)
  }

  if start.is_zero() { return [] }
  move: Move = if start.top < 0 { :twist } else { :rotate }
  [move] + shortest_way(start.after(move))
}

// Whether the moves take top/bottom to zero.
spec fn frees(moves: [Move], top: Int, bottom: Int) -> Bool {
  if moves.is_empty() { return top == 0 }
  match moves[0] {
    :twist => frees(moves[1..], top + bottom, bottom)
    :rotate if top > 0 => frees(moves[1..], -bottom, top)
    :rotate => frees(moves[1..], bottom, -top)
  }
}

// How many moves the method takes. As in Euclid's algorithm, the numbers keep getting smaller.
spec fn distance(top: Int, bottom: Int) -> Int {
  claim result >= 0
  decreases (if top > 0 { 2 * top + 1 } else { 2 * bottom.abs() }, top.abs())

  if top == 0 { return 0 }
  if bottom <= 0 { return 1 }
  1 + (if top < 0 { distance(top + bottom, bottom) } else { distance(-bottom, top) })
}

// No move brings a fraction more than one step nearer to zero.
proof fn none_is_shorter(moves: [Move], top: Int, bottom: Int) {
  require bottom > 0 or (bottom == 0 and top > 0)
  claim not frees(moves, top, bottom) or distance(top, bottom) <= moves.size

  if moves.is_empty() { return }
  match moves[0] {
    :twist => {
      none_is_shorter(moves[1..], top + bottom, bottom)

      // This is the one case in which it isn't plain that leaving the method can't help.
      if top > 0 and bottom > 0 { needless_twist_costs_three(top, bottom) }
    }
    :rotate if top > 0 => none_is_shorter(moves[1..], -bottom, top)
    :rotate => none_is_shorter(moves[1..], bottom, -top)
  }
}

// From x + 1 the method rotates, twists, rotates and twists, which only gets it as far as -1/x.
proof fn needless_twist_costs_three(top: Int, bottom: Int) {
  require top > 0 and bottom > 0
  claim distance(top + bottom, bottom) == distance(top, bottom) + 3

  prove distance(-bottom, top + bottom) == 1 + distance(top, top + bottom)
  prove distance(-top - bottom, top) == 1 + distance(-bottom, top)
}
