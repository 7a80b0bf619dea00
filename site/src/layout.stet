// Where the ropes lie on the ground. Each is a string of beads, and the carts at their ends stand
// on a circle of radius 1.
import math { pi }
import ./pins { pins_for, pins_of }
import ./point { Point }
import ./tangle { Cart, Crossing, Line }

// A rope's way through a crossing. Crossings are numbered in the order that they were made.
pub data Pass { crossing: Int, is_over: Bool }

// The two beads that pass through a crossing are always in the same place.
pub data Bead { at: Point, pass: Pass? = none, velocity: Point = Point {} }

// There's one rope for each Line, in order. `gap` is the room that ropes try to leave between them.
// `vaulting` is the cart that went over in the latest twist, or is about to.
pub data Layout { ropes: List<List<Bead>>, gap: F64, vaulting: Cart? = none }

// This is the angle from the right of the square to its bottom right corner.
pub const corner_angle = pi / 4.0

const widest_gap = 0.33

// With fewer beads than this, a rope that's twisted on itself would make a loop too small to see.
pub const fewest_beads = 12

// Two straight ropes, as in a new Tangle.
pub fn Layout.new() -> Layout {
  claim pins_of(result) == pins_for([])

  corner = Point.at_angle(corner_angle)
  ropes = [-corner.y, corner.y].map(y => List.filled_by(fewest_beads, i => Bead {
    at: Point { x: corner.x * (2.0 * F64(i) / F64(fewest_beads - 1) - 1.0), y },
  }))

  Layout { ropes, gap: widest_gap }
}

// The more rope there is, the closer it has to lie to fit in the square.
pub fn Layout.fitting_gap(self) -> F64 {
  // A crossing takes up room of its own.
  var length = 0.15 * F64(@crossing_count())
  for rope in @ropes {
    for i in 1..rope.size { length += rope[i - 1].at.distance_to(rope[i].at) }
  }

  min(widest_gap, 3.1 / length)
}

// The distance that beads try to keep along their rope.
pub fn Layout.spacing(self) -> F64 { @gap / 2.2 }

pub fn Layout.crossing_count(self) -> Int {
  @ropes.sum(rope => rope.count(bead => bead.pass is not none)) / 2
}

pub fn Layout.place_of(self, cart: Cart) -> Point {
  rope = @ropes[Int(cart.line)]
  rope[if cart.is_at_head { 0 } else { rope.size - 1 }].at
}

// Takes two carts past each other. They have to be side by side, at the far right of the square,
// where there's no other rope to cross by accident.
pub fn Layout.cross(edit self, crossing: Crossing, number: Int) {
  claim pins_of(self) == pins_of(old self).crossed(crossing, number)

  (lower, upper) = (@place_of(crossing.over), @place_of(crossing.under))
  middle = lower.toward(upper, 0.5) + Point { x: lower.distance_to(upper) / 3.0 }
  @pay_out(crossing.over, Bead { at: middle, pass: Pass { crossing: number, is_over: true } })
  @pay_out(crossing.under, Bead { at: middle, pass: Pass { crossing: number, is_over: false } })
  @pay_out(crossing.over, Bead { at: lower.toward(middle, 2.0) })
  @pay_out(crossing.under, Bead { at: upper.toward(middle, 2.0) })
}

fn Layout.pay_out(edit self, cart: Cart, bead: Bead) {
  claim if bead.pass is some(pass) {
    pins_of(self) == pins_of(old self).passed(cart, pass)
  } else {
    pins_of(self) == pins_of(old self)
  }

  edit rope = @ropes[Int(cart.line)]
  if cart.is_at_head { rope.insert(0, bead) } else { rope.push(bead) }
}

// Turns each bead about the middle, by an angle that may depend on how far out it is.
pub fn Layout.turned(self, angle_at: fn(F64) -> F64) -> Layout {
  claim pins_of(result) == pins_of(self)

  var turned = copy self
  for edit rope in turned.ropes {
    for edit bead in rope { bead.at = bead.at.turned(angle_at(bead.at.length())) }
  }

  turned
}
