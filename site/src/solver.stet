// The shortest way to free a tangle: twist while its fraction is negative, and otherwise rotate.
import ./fraction { Fraction, Move }
import ./knot { Knot }

// Returns moves that take the fraction to zero. No other moves do it in fewer.
pub fn shortest_way(start: Fraction) -> List<Move> {
  claim frees(result, start.top, start.bottom)
  claim every moves: List<Move> {
    not frees(moves, start.top, start.bottom) or result.size <= moves.size
  }

  // Nor do any use less rope.
  claim every moves: List<Move> {
    not frees(moves, start.top, start.bottom) or result.count_of(:twist) <= moves.count_of(:twist)
  }

  claim result.size == distance(start.top, start.bottom)
  claim result.count_of(:twist) == twists_to_go(start.top, start.bottom)
  claim never panics except ["deep recursion"]
  claim terminates
  decreases distance(start.top, start.bottom)

  prove every moves: List<Move> {
    not frees(moves, start.top, start.bottom) or distance(start.top, start.bottom) <= moves.size
  } by {
    none_is_shorter(moves, start.top, start.bottom)
  }

  prove every moves: List<Move> {
    not frees(moves, start.top, start.bottom)
      or twists_to_go(start.top, start.bottom) <= moves.count_of(:twist)
  } by {
    none_twists_less(moves, start.top, start.bottom)
  }

  if start.is_zero() { return [] }
  move: Move = if start.top < 0 { :twist } else { :rotate }
  [move] + shortest_way(start.after(move))
}

// Whether the moves take top/bottom to zero.
pub spec fn frees(moves: [Move], top: Int, bottom: Int) -> Bool {
  if moves.is_empty() { return top == 0 }
  match moves[0] {
    :twist => frees(moves[1..], top + bottom, bottom)
    :rotate if top > 0 => frees(moves[1..], -bottom, top)
    :rotate => frees(moves[1..], bottom, -top)
  }
}

// How many moves the method takes. As in Euclid's algorithm, the numbers keep getting smaller.
pub spec fn distance(top: Int, bottom: Int) -> Int {
  claim result >= 0
  decreases (if top > 0 { 2 * top + 1 } else { 2 * bottom.abs() }, top.abs())

  if top == 0 { return 0 }
  if bottom <= 0 { return 1 }
  1 + (if top < 0 { distance(top + bottom, bottom) } else { distance(-bottom, top) })
}

// How many of those moves are twists.
pub spec fn twists_to_go(top: Int, bottom: Int) -> Int {
  claim result >= 0
  decreases (if top > 0 { 2 * top + 1 } else { 2 * bottom.abs() }, top.abs())

  if top == 0 or bottom <= 0 { return 0 }
  if top < 0 { 1 + twists_to_go(top + bottom, bottom) } else { twists_to_go(-bottom, top) }
}

// No move brings a fraction more than one step nearer to zero.
pub proof fn none_is_shorter(moves: [Move], top: Int, bottom: Int) {
  require bottom > 0 or (bottom == 0 and top > 0)
  claim not frees(moves, top, bottom) or distance(top, bottom) <= moves.size

  if moves.is_empty() { return }
  match moves[0] {
    :twist => {
      none_is_shorter(moves[1..], top + bottom, bottom)

      // This is the one case in which it isn't plain that leaving the method can't help.
      if top > 0 and bottom > 0 { needless_twist_costs_three(top, bottom) }
    }
    :rotate if top > 0 => none_is_shorter(moves[1..], -bottom, top)
    :rotate => none_is_shorter(moves[1..], bottom, -top)
  }
}

// From x + 1 the method rotates, twists, rotates and twists, which only gets it as far as -1/x.
pub proof fn needless_twist_costs_three(top: Int, bottom: Int) {
  require top > 0 and bottom > 0
  claim distance(top + bottom, bottom) == distance(top, bottom) + 3
  claim twists_to_go(top + bottom, bottom) == twists_to_go(top, bottom) + 2

  // This is the first of those twists.
  prove distance(-bottom, top + bottom) == 1 + distance(top, top + bottom)

  // This is the second.
  prove distance(-top - bottom, top) == 1 + distance(-bottom, top)
}

// A twist saves at most one of the twists that are to go, and a rotation saves none.
pub proof fn none_twists_less(moves: [Move], top: Int, bottom: Int) {
  require bottom > 0 or (bottom == 0 and top > 0)
  claim not frees(moves, top, bottom) or twists_to_go(top, bottom) <= moves.count_of(:twist)

  if moves.is_empty() { return }
  match moves[0] {
    :twist => {
      none_twists_less(moves[1..], top + bottom, bottom)

      // Leaving the method only costs more rope.
      if top > 0 and bottom > 0 { needless_twist_costs_three(top, bottom) }
    }
    :rotate if top > 0 => none_twists_less(moves[1..], -bottom, top)
    :rotate => none_twists_less(moves[1..], bottom, -top)
  }
}

// What's proved above of a fraction holds of any tangle that has it.
pub proof fn frees_the_knot(moves: [Move], knot: Knot) {
  claim frees(moves, knot.top, knot.bottom) == (knot.after_all(moves).top == 0)
  decreases moves.size

  if not moves.is_empty() { frees_the_knot(moves[1..], knot.after(moves[0])) }
}
