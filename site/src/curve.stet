// Ropes as curves in the air above the square, measured in the picture's own units.
import ./layout { Bead, Layout }
import ./point { Point }
import ./tangle { Cart }

// A place on a rope. Where two ropes cross, the higher one is seen.
pub data Spot { at: Point, height: F64 }
pub Spot is vector

// There's one rope for each Line, in order.
pub data Curves { ropes: List<List<Spot>>, thickness: F64 }

// The picture runs from -500 to 500 each way, and the carts' circle has this radius in it.
pub const scale = 400.0

// Ropes are laid out in a circle, and this stretches that into the corners of the square.
pub fn in_picture(point: Point) -> Point {
  radius = point.length()
  if radius == 0.0 { return point }
  point * (scale * (1.0 + 0.9 * (point.x * point.y / radius).powi(2)))
}

pub fn Curves.of(layout: Layout) -> Curves {
  thickness = 3.0 + layout.gap * scale / 9.5
  Curves { ropes: layout.ropes.map(rope => lifted(rope, 0.45 * thickness)), thickness }
}

pub fn Curves.end_at(self, cart: Cart) -> Point {
  rope = @ropes[Int(cart.line)]
  rope[if cart.is_at_head { 0 } else { rope.size - 1 }].at
}

// A rope is raised where it passes over and lowered where it passes under, and slopes in between.
fn lifted(rope: [Bead], rise: F64) -> List<Spot> {
  var spots = rope.map(bead => Spot { at: in_picture(bead.at), height: 0.0 })
  var previous: Int? = none
  for i, bead in rope {
    pass = bead.pass else continue
    for edit spot in spots[(previous else -1) + 1..] {
      spot.height = if pass.is_over { rise } else { -rise }
    }

    if previous is some(start) {
      climb = (spots[i].height - spots[start].height) / F64(i - start)
      for j in start + 1..i {
        spots[j].height = spots[start].height + climb * F64(j - start)
      }
    }

    previous = i
  }

  spots
}

// Rounds off the corners, and returns spots that are `step` apart along the result.
pub fn smoothed(spots: [Spot], step: F64) -> List<Spot> { evenly(rounded(rounded(spots)), step) }

fn rounded(spots: [Spot]) -> List<Spot> {
  var result: List<Spot> = [spots[0]]
  for i in 1..spots.size {
    along = spots[i] - spots[i - 1]
    result.push(spots[i - 1] + along * 0.25)
    result.push(spots[i - 1] + along * 0.75)
  }

  result.push(spots[spots.size - 1])
  result
}

// The last step is whatever is left over.
fn evenly(spots: [Spot], step: F64) -> List<Spot> {
  var result: List<Spot> = [spots[0]]
  var ahead = step
  for i in 1..spots.size {
    length = spots[i - 1].at.distance_to(spots[i].at)
    while ahead < length {
      result.push(spots[i - 1] + (spots[i] - spots[i - 1]) * (ahead / length))
      ahead += step
    }

    ahead -= length
  }

  result.push(spots[spots.size - 1])
  result
}
