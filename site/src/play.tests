test "a puzzle takes no move once it's free, and is declared so only when that's been shown" {
  var play = Play(:dish(:shumai))
  expect not play.undo() and play.make(:twist)
  expect play.win() is none and not play.make(each(Move.twist, Move.rotate))
  play.advance(2.0)
  expect play.win()?.moves == 1
  expect play.undo() and play.win() is none
}

test "after a move is undone, the next one is drawn as if it had never been made" {
  var play = Play(:workshop)
  expect play.make(:twist) and play.make(:rotate) and play.make(:twist)
  expect play.undo() and play.undo() and play.make(:twist)
  play.skip_to_end()
  expect play.frame() == Reel([:twist, :twist]).frame()
}

test "only a dish on the menu has a score, and only at zero" {
  var dish = Play(:dish(:jiaozi)), special = Play(:special(Dish.jiaozi.puzzle()))
  expect dish.make(:rotate) and special.make(:rotate) and dish.score() is none
  expect dish.make(:twist) and special.make(:twist)
  expect dish.score() == Score { dish: :jiaozi, moves: 2 } and special.score() is none
  expect Play(:workshop).score() is none
}
