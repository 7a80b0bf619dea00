import ./fraction { Move }
import ./reel { Reel }

test "both lines have customers, and none of them stands on a rope" (moves: [Move; 6]) {
  set_time_limit(120s)
  curves = Curves.of(Reel(moves).frame())
  crowd = crowd_along(curves)
  for line in Line.all { expect crowd.count(customer => customer.line == line) >= 3 }

  for customer in crowd {
    own_rope = smoothed(curves.ropes[Int(customer.line)], 1.0)
    expect own_rope.any(spot => spot.at.distance_to(customer.hand) < curves.thickness / 4.0)
    expect own_rope.all(spot => spot.at.distance_to(customer.at) > curves.thickness)
  }
}
