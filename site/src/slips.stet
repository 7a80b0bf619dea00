// A list of moves as a look back shows it: where each one led, and what it cost.
import ./fraction { Fraction, Move }
import ./knot { Knot, tied }
import ./puzzle { Puzzle }
import ./solver { distance, needless_twist_costs_three }

// `fraction` is the one that the move led to.
pub data Entry { move: Move, fraction: Fraction, cost: Int }

pub fn Entry.is_slip(self) -> Bool { @cost > 0 }

pub spec fn moves_listed(entries: [Entry]) -> [Move] { entries.map(entry => entry.move) }

pub spec fn cost_in_all(entries: [Entry]) -> Int { entries.sum(entry => entry.cost) }

// The fewest moves that would free it, with endless rope.
pub spec fn to_go(knot: Knot) -> Int { distance(knot.top, knot.bottom) }

spec fn is_fraction_of(fraction: Fraction, knot: Knot) -> Bool {
  fraction.top == knot.top and fraction.bottom == knot.bottom
}

// Whether each entry is true of the tangle that the setup and the moves up to it tie.
pub spec fn is_true_list(entries: [Entry], setup: [Move]) -> Bool {
  every i, entry in entries {
    before = tied(setup + moves_listed(entries)[..i])
    after = before.after(entry.move)
    is_fraction_of(entry.fraction, after)
      and entry.cost == 1 + to_go(after) - to_go(before)
      and entry.cost >= 0
  }
}

pub fn list_moves(puzzle: Puzzle, moves: [Move]) -> List<Entry> {
  claim moves_listed(result) == moves and is_true_list(result, puzzle.setup)
  claim cost_in_all(result) == moves.size + to_go(tied(puzzle.setup + moves)) - puzzle.par

  var entries = List<Entry>(), fraction = puzzle.start.fraction
  for i, move in moves {
    invariant moves_listed(entries) == moves[..i] and is_true_list(entries, puzzle.setup)
    invariant is_fraction_of(fraction, tied(puzzle.setup + moves[..i]))
    invariant cost_in_all(entries) == i + to_go(tied(puzzle.setup + moves[..i])) - puzzle.par

    cost = cost_of(move, fraction)
    fraction = fraction.after(move)
    entries.push(Entry { move, fraction, cost })
  }

  entries
}

pub fn total_cost(entries: [Entry]) -> Int {
  claim result == cost_in_all(entries)

  entries.sum(entry => entry.cost)
}

// How many moves this one adds to the shortest finish.
fn cost_of(move: Move, before: Fraction) -> Int {
  claim if before.after(move) returns after {
    result == 1 + distance(after.top, after.bottom) - distance(before.top, before.bottom)
  }

  match move {
    :twist if before.top < 0 => 0
    :twist if before.is_infinite() => 1
    :twist if before.is_zero() => 3
    :twist => {
      // It takes one move, and leaves three more to go than before.
      proof needless_twist_costs_three(before.top, before.bottom)
      4
    }
    :rotate => if before.top > 0 { 0 } else { 2 }
  }
}
