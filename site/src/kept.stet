// A round as it's written down for the browser to keep, and what's made of that on coming back.
import json { Json }
import ./fraction { Move }
import ./order { Order }
import ./play { Play, can_restore, is_restored_as_it_was, moves_of }
import ./puzzle { Puzzle, full_turns_change_nothing, no_full_turn_is_left, without_full_turns }

// Every special is kept in the same place, so `start` says which tangle the moves were made on.
data Kept { start: Text, moves: List<Move> }
Kept is Json { is_saved = true }

fn start_word(order: Order) -> Text {
  match order {
    :dish(dish) => dish.word
    // A home-made puzzle loses its full turns when its link is read, and is still the same one.
    :special(puzzle) => without_full_turns(puzzle.word())
    :workshop => ""
  }
}

fn Kept.read(text: Str) -> Kept? { json.try_decode<Kept>(text) }

fn Kept.is_of(self, order: Order) -> Bool { @start == start_word(order) }

pub fn write(play: Play) -> Text {
  moves: List<Move> = if play.is_over() { [] } else { play.round.moves() }
  json.encode(Kept { start: start_word(play.order), moves })
}

pub fn restore(order: Order, text: Str) -> Play { Play.restored(order, moves_for(order, text)) }

// Text that can't be read, or is about another tangle, has no moves for this order.
fn moves_for(order: Order, text: Str) -> List<Move> {
  kept = Kept.read(text) else return []
  if kept.is_of(order) { kept.moves } else { [] }
}

pub fn is_of_another_tangle(order: Order, text: Str) -> Bool {
  Kept.read(text) is some(kept) and not kept.is_of(order)
}

// A round comes back with the same moves, fraction and crossings, unless it was finished.
pub proof fn round_comes_back(left: Play) {
  claim if write(left) returns text {
    if restore(left.order, text) returns back {
      if left.is_over() {
        back.round.steps.is_empty()
      } else {
        moves_of(back.round) == moves_of(left.round) and back.round.tangle == left.round.tangle
      }
    }
  }

  if not left.is_over() { is_restored_as_it_was(left) }
}

// The special that this text is about, if it would open with any moves.
pub fn unfinished_special(text: Str) -> Puzzle? {
  claim if result is some(puzzle) {
    if restore(:special(puzzle), text) returns back { not back.round.steps.is_empty() }
  }

  kept = try Kept.read(text)
  puzzle = try Puzzle.read(kept.start)
  has_moves = kept.is_of(:special(puzzle)) and not kept.moves.is_empty()
  if has_moves and can_restore(puzzle, kept.moves) { puzzle } else { none }
}

// An unfinished special that has a move is always found again, with the same start and moves.
pub proof fn special_is_found(left: Play, puzzle: Puzzle) {
  require left.order == :special(puzzle) and not left.is_over() and not left.round.steps.is_empty()
  claim if write(left) returns text {
    if unfinished_special(text) returns found {
      found is some(it)
        and it.start == puzzle.start
        and moves_for(:special(it), text) == moves_of(left.round)
    }
  }

  is_restored_as_it_was(left)
  word = puzzle.word()
  full_turns_change_nothing([], word.bytes)
  no_full_turn_is_left(word.bytes)
  start = start_word(left.order)
  prove every letter in start.bytes { letter is 'T' | 'R' }
  prove without_full_turns(start) == start
  if Puzzle.read(start) returns read_back {
    prove read_back is some(it) and it.start == puzzle.start
    prove read_back is some(it) and it.word() == start
    prove read_back is some(it) and start_word(:special(it)) == start
  }
}
