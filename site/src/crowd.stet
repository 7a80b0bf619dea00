// Where the customers stand. They take even turns along each rope, wherever there's room beside it
// and their hand would be clear of the crossings.
import ./curve { Curves, Spot, smoothed }
import ./point { Point }
import ./tangle { Cart, Line }

// `place` counts from the middle of the rope, so it stays the same as the rope is paid out.
pub data Customer { line: Line, place: Int, at: Point, hand: Point }

// Nobody stands nearer than this to the end of a rope, where its cart is.
const cart_room = 70.0

// A long rope has only this many places on each side of its middle, or the crowd would hide it.
const most_each_way = 9

// A customer takes up a circle of this radius.
pub fn customer_radius(curves: Curves) -> F64 { 1.8 * curves.thickness }

// The customers are in order from the top of the picture down, which is how they overlap.
pub fn crowd_along(curves: Curves) -> List<Customer> {
  radius = customer_radius(curves)
  ropes = curves.ropes.map(rope => smoothed(rope, radius / 2.0))
  var crowd = List<Customer>()
  for line in Line.all {
    rope = ropes[Int(line)]
    middle = middle_of(rope, radius / 2.0)
    pitch = max(middle / F64(most_each_way + 1), 4.0)
    reach = ((middle - 2.0) / pitch).to_int_clamped(0, most_each_way)
    for place in -reach..=reach {
      position = middle + pitch * F64(place)
      choices = either_side(line, place, rope, position, 1.15 * radius)
      if choices.first_where(choice => has_room(choice.at, curves, ropes, crowd)) is some(customer)
          and holds_one_rope(customer, position, ropes, curves.thickness) {
        crowd.push(customer)
      }
    }
  }

  crowd.sorted_by(customer => customer.at.y)
}

// This is a position among the rope's spots, whose last step is a short one.
fn middle_of(rope: [Spot], step: F64) -> F64 {
  (F64(rope.size - 2) + rope[rope.size - 2].at.distance_to(rope[rope.size - 1].at) / step) / 2.0
}

// The better place comes first, and is the one behind the rope.
fn either_side(line: Line, place: Int, rope: [Spot], position: F64, arm: F64) -> List<Customer> {
  i = position.to_int_clamped()
  hand = rope[i].at.toward(rope[i + 1].at, position - F64(i))
  along = rope[i + 2].at - rope[i - 1].at
  side = Point { x: along.y, y: -along.x } * (arm / along.length())
  [hand + side, hand - side]
    .map(at => Customer { line, place, at, hand })
    .sorted_by(choice => choice.at.y)
}

fn has_room(at: Point, curves: Curves, ropes: [List<Spot>], crowd: [Customer]) -> Bool {
  radius = customer_radius(curves)
  Cart.all.all(cart => at.distance_to(curves.end_at(cart)) > cart_room + radius)
    and crowd.all(other => at.distance_to(other.at) > 1.7 * radius)
    and ropes.all(rope => rope.all(spot => at.distance_to(spot.at) > 1.05 * radius))
}

// Where ropes cross at a shallow slant, there's room to stand right beside the crossing. So the
// only rope that may be near a hand is the stretch that it holds, which is at `position` among the
// spots.
fn holds_one_rope(customer: Customer, position: F64, ropes: [List<Spot>], thickness: F64) -> Bool {
  for line, rope in ropes {
    for i, spot in rope {
      is_held = line == Int(customer.line) and (F64(i) - position).abs() < 1.5
      if not is_held and spot.at.distance_to(customer.hand) < thickness { return false }
    }
  }

  true
}
