test "a film starts from the picture as it was, and ends at rest" {
  var reel = Reel([])
  reel.play(:twist, Tangle())
  expect reel.is_playing() and reel.frame().ropes == Layout().ropes
  reel.advance(0.5)
  expect reel.is_playing() and reel.frame().crossing_count() == 1
  reel.advance(0.6)
  expect not reel.is_playing() and reel.frame() == Reel([:twist]).frame()
}

test "rewinding puts the ropes back exactly, even in the middle of a film" {
  var reel = Reel([])
  reel.play(:twist, Tangle())
  reel.advance(0.5)
  reel.rewind(:twist, Tangle())
  reel.advance(1.1)
  expect not reel.is_playing() and reel.frame() == Layout()
}

test "a pile of films takes little longer than one" {
  var reel = Reel([]), tangle = Tangle()
  for _ in 0..8 {
    reel.play(:rotate, tangle)
    tangle.make(:rotate)
  }

  reel.advance(1.1)
  expect not reel.is_playing()
}
