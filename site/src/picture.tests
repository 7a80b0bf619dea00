// Reads the painted picture while moves and Undos are being shown, and not just at rest.
import random
import ./crowd { crowd_along, customer_radius }
import ./curve { Curves }
import ./fraction { Move }
import ./letters { crowded_with, moves_for }
import ./menu { Dish }
import ./play { Play }
import ./pull { pulled }
import ./reader { count_blurred_crossings, read_crossing_places, read_weave }
import ./samples { paths_of }
import ./solver { shortest_way }
import ./tangle { Cart }
import ./weave { Story, weave_after }

fn at_rest_after(moves: [Move]) -> Play {
  var play = Play(:workshop)
  for move in moves {
    expect play.make(move)
    play.skip_to_end()
  }

  play
}

// The crossings that are under a hand, and those that are under a cart at its largest. These sizes
// are the views', and square.tests checks the real ones on the page.
fn hidden_in(curves: Curves) -> (Int, Int) {
  places = read_crossing_places(paths_of(curves))
  hands = crowd_along(curves).map(customer => customer.hand)
  hand_radius = 0.19 * customer_radius(curves)
  by_hands = places.count(place => hands.any(hand => hand.distance_to(place) <= hand_radius))
  by_carts = places.count(place => Cart.all.any(cart => {
    away = place - curves.end_at(cart) * 1.07
    away.x.abs() < 1.2 * 66.0 and away.y.abs() < 1.2 * 77.0
  }))

  (by_hands, by_carts)
}

// The weaves that are painted until the ropes come to rest, without repeats.
fn weaves_until_rest(edit play: Play) -> List<Text> {
  var weaves = List<Text>()
  loop {
    weave = read_weave(paths_of(Curves.of(play.frame())))
    if weaves.last() != weave { weaves.push(weave) }
    if not play.is_moving() { return weaves }
    play.advance(1.0 / 60.0)
  }
}

fn check_move_and_undo(setup: [Move], move: Move) {
  (before, after) = (weave_after(setup), weave_after(setup + [move]))
  weaves: List<Text> = if move == :twist { [before, after] } else { [before] }
  var play = at_rest_after(setup)
  expect play.make(move) and weaves_until_rest(edit play) == weaves
  expect play.undo() and weaves_until_rest(edit play) == weaves.reversed()
}

test "the right rope is on top in every frame of a move and of its Undo" (setup: [Move; 7]) {
  set_time_limit(120s)
  check_move_and_undo(setup, each(Move.twist, Move.rotate))
}

test "it's still on top in every frame of the most crowded pictures" {
  set_time_limit(120s)
  moves = crowded_with(each("T", "TTR", "TRRR"))
  last_twist = moves.find_last_where(move => move == :twist) else panic("there's no twist")
  check_move_and_undo(moves[..last_twist], :twist)
}

test "a loop keeps its crossing, however much rope is wound around it" {
  set_time_limit(120s)
  moves = moves_for(
    each(
      "RRRTRRTRTRRTRTRRTRRRTRRRTRRTRRTRRRTRRRTRRTTRTRTRRTRRRTRRTRTRRRT",
      "RTTRTRRTRTRRTRTRRTRTRTRTRTRRRTRRRTTRRTRTRRTRRRTTTRTRRTRRRTRTRRRTTRRRT",
    )
  )
  expect read_weave(paths_of(Curves.of(at_rest_after(moves).frame()))) == weave_after(moves)
}

// A crossing shrinks to a blob long before it's lost, so this notices far sooner than a weave does.
fn check_crossings_stay_clear(moves: [Move]) {
  var play = Play(:workshop)
  for i, move in moves {
    expect play.make(move)
    play.skip_to_end()
    if move == :rotate { continue }
    curves = Curves.of(play.frame())
    paths = paths_of(curves)
    expect count_blurred_crossings(paths, 1.7 * curves.thickness) == 0
    expect read_weave(paths) == weave_after(moves[..i + 1])
  }
}

test "every crossing stays clear to see, until the ropes run out" {
  set_time_limit(120s)
  var rng = random.new(each(0..5))

  // A twist of upright lines makes a loop, and a twist of level ones doesn't.
  var moves = moves_for(each("RT", "T"))
  for _ in 1..30 { moves.append(moves_for("R".repeat(rng.below(4)) + "T")) }

  check_crossings_stay_clear(moves)
}

fn check_nothing_is_hidden(setup: [Move], move: Move) {
  var play = at_rest_after(setup), frames_hidden = 0
  old_crossings = play.round.tangle.crossings.size
  expect play.make(move)
  while play.is_moving() {
    (by_hands, by_carts) = hidden_in(Curves.of(play.frame()))

    // A twist's crossing is made under the two carts, and comes out as they part.
    expect by_hands == 0 and by_carts <= play.frame().crossing_count() - old_crossings
    frames_hidden += by_carts
    play.advance(1.0 / 60.0)
  }

  expect frames_hidden <= 6 and hidden_in(Curves.of(play.frame())) == (0, 0)
}

test "no hand hides a crossing, and a cart hides only the one that it's making" (setup: [Move; 9]) {
  set_time_limit(120s)
  check_nothing_is_hidden(setup, each(Move.twist, Move.rotate))
}

test "nor do they in the pictures where a search found them to come closest" {
  set_time_limit(120s)
  word =
    each("TTTTTRRTRTTT", "RTTRRTTTRTRTTTTRRTRRT", "TTTTTTTTRTTTTTTTTTTTTTRRTTT", "T".repeat(30))
  moves = moves_for(word)
  check_nothing_is_hidden(moves[..moves.size - 1], :twist)
  check_nothing_is_hidden(moves, :rotate)
}

test "no hand comes to rest on a crossing of this crowded picture" {
  set_time_limit(120s)
  word = "RRRTRRTRTRRTTTRRRTTRRTRRRTTRRTRRTRRRTRRTRRTRRRTRTRTRTRRTTRRRTRRRTTRRRT"
  expect hidden_in(Curves.of(at_rest_after(moves_for(word)).frame())) == (0, 0)
}

test "no hand or cart hides a crossing while a dish is pulled tight" {
  set_time_limit(120s)
  puzzle = each(Dish.shumai, Dish.momo, Dish.mandu, Dish.pierogi).puzzle()
  play = at_rest_after(puzzle.setup + shortest_way(puzzle.start.fraction))
  for frame in pulled(Curves.of(play.frame())) else panic("it snagged") {
    expect hidden_in(frame) == (0, 0)
  }
}

type Press = twist | rotate | undo
type Frames = Int where 0 <= it <= 12

test "moves and Undos that interrupt each other are shown in order" (
  presses: [(Press, Frames); 8],
) {
  set_time_limit(120s)
  var play = at_rest_after([:twist, :twist, :rotate]), story = Story([:twist, :twist, :rotate])
  for (press, frames) in presses {
    if press == :undo {
      expect play.undo() == story.undo()
    } else {
      move: Move = if press == :twist { :twist } else { :rotate }
      expect play.make(move)
      story.make(move)
    }

    for _ in 0..frames {
      play.advance(1.0 / 30.0)
      expect story.goes_on_to(read_weave(paths_of(Curves.of(play.frame()))))
    }
  }

  weaves = weaves_until_rest(edit play)
  for weave in weaves { expect story.goes_on_to(weave) }

  expect weaves.last() == story.ending()
}
