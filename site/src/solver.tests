fn reached_by(moves: [Move]) -> Fraction {
  var fraction = Fraction.zero()
  for move in moves { fraction = fraction.after(move) }

  fraction
}

expect shortest_way(Fraction.zero()).is_empty()
expect shortest_way(reached_by([:rotate])) == [:rotate]

test "three twists take eight moves to undo" {
  way = shortest_way(reached_by([:twist, :twist, :twist]))
  expect way == [:rotate, :twist, :rotate, :twist, :twist, :rotate, :twist, :twist]
}
