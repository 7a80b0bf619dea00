fn made_by(moves: [Move]) -> Tangle {
  var tangle = Tangle()
  for move in moves { tangle.make(move) }

  tangle
}

test "a twist swaps the carts on the right, and the lower one goes over" {
  tangle = made_by([:twist])
  expect tangle.corners
    == Corners { top_left: :jiaozi, top_right: :tea, bottom_right: :bao, bottom_left: :wonton }
  expect tangle.crossings == [Crossing { over: :tea, under: :bao }]
}

test "a rotation sends every cart on clockwise" {
  tangle = made_by([:rotate])
  expect tangle.corners
    == Corners { top_left: :wonton, top_right: :jiaozi, bottom_right: :bao, bottom_left: :tea }
}

test "lines can be free with crossings, and not free without any" {
  knotted = made_by([:twist, :twist, :rotate, :twist, :rotate, :twist, :twist])
  expect knotted.is_free() and knotted.crossings.size == 5
  sideways = made_by([:rotate])
  expect not sideways.is_free() and sideways.crossings.is_empty()
}

test "ropes that have run out can still be rotated" {
  expect made_by(List.filled(29, Move.twist)).allows(:twist)
  full = made_by(List.filled(30, Move.twist))
  expect not full.allows(:twist) and full.allows(:rotate)
}
