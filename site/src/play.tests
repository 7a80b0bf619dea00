test "a puzzle takes no move once it's free, and is declared so only when that's been shown" {
  var play = Play(:dish(:shumai))
  expect not play.undo() and play.make(:twist)
  expect play.win() is none and not play.make(each(Move.twist, Move.rotate))
  play.advance(2.0)
  expect play.win()?.moves == 1
  expect play.undo() and play.win() is none
}

test "after a move is undone, the next one is drawn as if it had never been made" {
  var play = Play(:workshop)
  expect play.make(:twist) and play.make(:rotate) and play.make(:twist)
  expect play.undo() and play.undo() and play.make(:twist)
  play.skip_to_end()
  expect play.frame() == Reel([:twist, :twist]).frame()
}

test "only a dish on the menu has a score, and only at zero" {
  var dish = Play(:dish(:jiaozi)), special = Play(:special(Dish.jiaozi.puzzle()))
  expect dish.make(:rotate) and special.make(:rotate) and dish.score() is none
  expect dish.make(:twist) and special.make(:twist)
  expect dish.score() == Score { dish: :jiaozi, moves: 2 } and special.score() is none
  expect Play(:workshop).score() is none
}

test "a restored round is the one that was played, to the last bead, and so is each Undo" (
  moves: [Move; 6],
) {
  var played = Play(:workshop), restored = Play.restored(:workshop, moves)
  for move in moves { expect played.make(move) }

  expect not restored.is_moving()
  for _ in moves {
    played.skip_to_end()
    restored.skip_to_end()
    expect restored.round == played.round and restored.frame() == played.frame()
    expect played.undo() and restored.undo()
  }
}

test "moves that reach zero are dropped from a puzzle, even on the way, but not from the workshop" {
  moves = [Move.rotate, :twist, :twist]
  for count in [2, 3] {
    expect Play.restored(:dish(:jiaozi), moves[..count]).round == Play(:dish(:jiaozi)).round
  }

  expect Play.restored(:workshop, [:twist, :rotate, :twist]).win()?.moves == 3
}

test "moves are restored up to 30 crossings, and dropped beyond that" {
  set_time_limit(120s)
  expect Play.restored(:dish(:khinkali), List.filled(27, Move.twist)).round.steps.size == 27
  expect Play.restored(:dish(:khinkali), List.filled(28, Move.twist)).round.steps.is_empty()
}

test "cutting a round back leaves it as that many Undos would, to the last bead" (
  moves: [Move; 5],
) {
  count = each(0, 2, 5)
  var undone = Play(:dish(:khinkali))
  for move in moves { expect undone.make(move) }

  var cut = copy undone
  cut.cut_back(count)
  for _ in count..moves.size { expect undone.undo() }

  undone.skip_to_end()
  expect not cut.is_moving() and cut.round == undone.round and cut.frame() == undone.frame()
}
