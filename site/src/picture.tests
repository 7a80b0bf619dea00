// Reads the painted picture while moves and Undos are being shown, and not just at rest.
import ./curve { Curves }
import ./fraction { Move }
import ./paint { coats_of }
import ./play { Play }
import ./reader { Painted, read_weave }
import ./weave { Story, weave_after }

fn paths_of(curves: Curves) -> List<Painted> {
  coats_of(curves).map(coat => Painted { rope: Int(coat.line), path: coat.edge })
}

fn at_rest_after(moves: [Move]) -> Play {
  var play = Play(:workshop)
  for move in moves {
    expect play.make(move)
    play.skip_to_end()
  }

  play
}

// Returns the weaves that are painted until the ropes come to rest, without repeats.
fn watch(edit play: Play) -> List<Text> {
  var weaves = List<Text>()
  loop {
    weave = read_weave(paths_of(Curves.of(play.frame())))
    if weaves.last() != weave { weaves.push(weave) }
    if not play.is_moving() { return weaves }
    play.advance(1.0 / 60.0)
  }
}

fn check_move_and_undo(setup: [Move], move: Move) {
  (before, after) = (weave_after(setup), weave_after(setup + [move]))
  weaves: List<Text> = if move == :twist { [before, after] } else { [before] }
  var play = at_rest_after(setup)
  expect play.make(move) and watch(edit play) == weaves
  expect play.undo() and watch(edit play) == weaves.reversed()
}

test "the right rope is on top in every frame of a move and of its Undo" (setup: [Move; 7]) {
  set_time_limit(120s)
  check_move_and_undo(setup, each(Move.twist, Move.rotate))
}

test "it's still on top in every frame of the most crowded pictures" {
  set_time_limit(120s)
  pattern: List<Move> =
    each([:twist], [:twist, :twist, :rotate], [:twist, :rotate, :rotate, :rotate])
  moves = List.filled(30 / pattern.count(move => move == :twist), pattern).flat_map(part => part)
  last_twist = moves.find_last_where(move => move == :twist) else panic("there's no twist")
  check_move_and_undo(moves[..last_twist], :twist)
}

type Press = twist | rotate | undo
type Frames = Int where 0 <= it <= 12

test "moves and Undos that interrupt each other are shown in order" (
  presses: [(Press, Frames); 8],
) {
  set_time_limit(120s)
  var play = at_rest_after([:twist, :twist, :rotate]), story = Story([:twist, :twist, :rotate])
  for (press, frames) in presses {
    if press == :undo {
      expect play.undo() == story.undo()
    } else {
      move: Move = if press == :twist { :twist } else { :rotate }
      expect play.make(move)
      story.make(move)
    }

    for _ in 0..frames {
      play.advance(1.0 / 30.0)
      expect story.goes_on_to(read_weave(paths_of(Curves.of(play.frame()))))
    }
  }

  weaves = watch(edit play)
  for weave in weaves { expect story.goes_on_to(weave) }

  expect weaves.last() == story.ending()
}
