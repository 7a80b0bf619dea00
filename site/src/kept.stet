// A round as it's written down for the browser to keep, and what's made of that on coming back.
import json { Json }
import ./fraction { Move }
import ./order { Order }
import ./play { Play, moves_of, resumes_as_it_was }

// Every special is kept in the same place, so `start` says which tangle the moves were made on.
data Kept { start: Text, moves: List<Move> }
Kept is Json { is_saved = true }

fn start_word(order: Order) -> Text {
  match order {
    :dish(dish) => dish.word
    // A home-made puzzle loses its full turns when its link is read, and is still the same one.
    :special(puzzle) => puzzle.word().replace("RRRR", "")
    :workshop => ""
  }
}

pub fn write(play: Play) -> Text {
  moves: List<Move> = if play.is_over() { [] } else { play.round.steps.map(step => step.move) }
  json.encode(Kept { start: start_word(play.order), moves })
}

pub fn resume(order: Order, text: Str) -> Play { Play.resumed(order, moves_for(order, text)) }

// Text that can't be read, or is about another tangle, has no moves for this order.
fn moves_for(order: Order, text: Str) -> List<Move> {
  kept = json.try_decode<Kept>(text) else return []
  if kept.start == start_word(order) { kept.moves } else { [] }
}

// A round comes back with the same moves, fraction and crossings, unless it was finished.
pub proof fn round_comes_back(left: Play) {
  claim if write(left) returns text {
    if resume(left.order, text) returns back {
      if left.is_over() {
        back.round.steps.is_empty()
      } else {
        moves_of(back.round) == moves_of(left.round) and back.round.tangle == left.round.tangle
      }
    }
  }

  if not left.is_over() { resumes_as_it_was(left) }
}

pub fn is_of_another_tangle(order: Order, text: Str) -> Bool {
  json.try_decode<Kept>(text) is some(kept) and kept.start != start_word(order)
}
