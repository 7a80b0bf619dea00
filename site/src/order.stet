// What the player has been asked to do.
import random
import ./fraction { Move }
import ./knot { Knot, knot_of, tied }
import ./menu { Dish }
import ./puzzle { Puzzle, moves_in }
import ./tangle { Tangle }

// A special is a puzzle that's not on the menu, and has a link of its own. In the workshop there's
// no puzzle, and the player starts from two separate lines.
pub type Order = dish(Dish) | special(Puzzle) | workshop

pub spec fn start_of(order: Order) -> Knot {
  match order {
    :dish(dish) => tied(moves_in(dish.word.bytes))
    :special(puzzle) => knot_of(puzzle.start)
    :workshop => tied([])
  }
}

pub fn Order.puzzle(self) -> Puzzle? {
  claim (result is none) == (self == :workshop)
  claim if result is some(puzzle) { knot_of(puzzle.start) == start_of(self) }

  match self {
    :dish(dish) => dish.puzzle()
    :special(puzzle) => puzzle
    :workshop => none
  }
}

// A puzzle is over once its lines are free, but the workshop never is.
pub fn Order.is_over(self, tangle: Tangle) -> Bool { self != :workshop and tangle.is_free() }

pub fn Order.allows(self, move: Move, tangle: Tangle) -> Bool {
  tangle.allows(move) and not @is_over(tangle)
}

// Tries random moves until they tie something that's about as hard as the middle of the menu.
pub fn surprise(seed: Int) -> Puzzle {
  var rng = random.new(seed)
  loop {
    var setup = List<Move>()
    for _ in 0..rng.between(6, 10) {
      setup.push(:twist)
      if rng.chance(0.4) { setup.push(:rotate) }
    }

    if Puzzle.tied_by(setup) is some(puzzle) and 6 <= puzzle.par <= 14 { return puzzle }
  }
}
