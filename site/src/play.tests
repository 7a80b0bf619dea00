test "a puzzle takes no move once it's free, and is declared so only when that's been shown" {
  var play = Play(:dish(:shumai))
  expect not play.undo() and play.make(:twist)
  expect not play.is_declared_free() and not play.make(each(Move.twist, Move.rotate))
  play.advance(2.0)
  expect play.is_declared_free() and play.round.steps.size == 1
  expect play.undo() and not play.is_declared_free()
}

test "after a move is undone, the next one is drawn as if it had never been made" {
  var play = Play(:workshop)
  expect play.make(:twist) and play.make(:rotate) and play.make(:twist)
  expect play.undo() and play.undo() and play.make(:twist)
  play.skip_to_end()
  expect play.frame() == Reel([:twist, :twist]).frame()
}
