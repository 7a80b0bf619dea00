// Works out from the moves alone which rope should be on top at each crossing, in the form that
// reader.tests reads from a picture. It shares no code with the page but Move.
import ./fraction { Move }
import ./reader { weave_of }

data End { rope: Int, is_head: Bool }

pub fn weave_after(moves: [Move]) -> Text {
  var ropes: List<List<(Int, Bool)>> = [[], []]

  // These go clockwise from the top left.
  var ends: List<End> = [
    End { rope: 0, is_head: true },
    End { rope: 0, is_head: false },
    End { rope: 1, is_head: false },
    End { rope: 1, is_head: true },
  ]
  for name, move in moves {
    if move == :rotate {
      ends = [ends[3], ends[0], ends[1], ends[2]]
      continue
    }

    for (end, is_over) in [(ends[2], true), (ends[1], false)] {
      edit rope = ropes[end.rope]
      rope.insert(if end.is_head { 0 } else { rope.size }, (name, is_over))
    }

    ends.swap(1, 2)
  }

  weave_of(ropes[0] + ropes[1], ropes[0].size)
}

// The weaves that a player's moves and Undos have called for, less those that are past.
pub type Story { moves: List<Move>, weaves: List<Text> }

pub fn Story.new(moves: [Move]) -> Story { Story { moves, weaves: [weave_after(moves)] } }

pub fn Story.make(edit self, move: Move) {
  @moves.push(move)
  @weaves.push(weave_after(@moves))
}

pub fn Story.undo(edit self) -> Bool {
  if @moves.pop() is none { return false }
  @weaves.push(weave_after(@moves))
  true
}

// A picture may lag behind the moves, or skip some, but it may never go back or show another weave.
pub fn Story.goes_on_to(edit self, weave: Str) -> Bool {
  at = @weaves.find_where(next => next == weave) else return false
  @weaves.remove_range(0, at)
  true
}

pub fn Story.ending(self) -> Text { weave_after(@moves) }

test "a few weaves, as worked out by hand" {
  expect weave_after([]) == "|"
  expect weave_after([:twist, :twist]) == "-0 +1 | +0 -1"
  expect weave_after([:rotate, :twist]) == "-0 +0 |"
  expect weave_after([:twist, :rotate, :twist]) == "-0 -1 | +1 +0"
}
