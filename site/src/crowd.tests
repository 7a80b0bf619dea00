import math { pi }
import ./fraction { Move }
import ./reel { Reel }

test "both lines have customers, and none of them stands on a rope" (moves: [Move; 6]) {
  set_time_limit(120s)
  curves = Curves.of(Reel(moves).frame())
  crowd = crowd_along(curves)
  for line in Line.all { expect crowd.count(customer => customer.line == line) >= 3 }

  for customer in crowd {
    own_rope = smoothed(curves.ropes[Int(customer.line)], 1.0)
    expect own_rope.any(spot => spot.at.distance_to(customer.hand) < curves.thickness / 4.0)
    expect own_rope.all(spot => spot.at.distance_to(customer.at) > curves.thickness)
  }
}

type Degrees = Int where 4 <= it <= 90
type Shift = Int where -100 <= it <= 100

fn straight(from: Point, to: Point) -> List<Spot> {
  List.filled_by(20, i => Spot { at: from.toward(to, F64(i) / 19.0), height: 0.0 })
}

test "no hand is on a crossing, at any slant and anywhere along the ropes" (
  slant: Degrees,
  shift: Shift,
) {
  crossing = Point { x: F64(shift) }
  arm = Point.at_angle(F64(slant) * pi / 180.0) * 300.0
  level = straight(Point { x: -400.0 }, Point { x: 400.0 })
  slanted = straight(crossing + arm, crossing - arm)
  far_off = straight(Point { x: -400.0, y: -450.0 }, Point { x: 400.0, y: -450.0 })

  // The ropes cross each other, or one turns back and crosses itself.
  ropes: List<List<Spot>> = each([level, slanted], [level + slanted, far_off])
  curves = Curves { ropes, thickness: each(7.0, 17.0) }
  crowd = crowd_along(curves)

  // At the shallowest slants, thick ropes lie on each other nearly all the way to the carts.
  expect slant < 10 or not crowd.is_empty()
  for customer in crowd {
    expect customer.hand.distance_to(crossing) > curves.thickness / 2.0
  }
}
