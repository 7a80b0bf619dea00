test "undoing every move goes back to the start" (moves: [Move; 12]) {
  var round = Round(Tangle())
  for move in moves { round.make(move) }

  for move in reverse moves { expect round.undo()?.move == move }

  expect round.undo() is none and round.tangle == Tangle()
}
