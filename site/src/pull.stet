// A film of the ropes being pulled tight. It doesn't look at the fraction, so ropes that come apart
// in it really were free.
import vectors { vec3 }
import ./cord { Cords }
import ./curve { Curves, Spot, smoothed }
import ./layout { Layout }
import ./point { Point }

// The ropes are treated as this many times thicker than they're drawn, so that their turns stay
// visible. A free tangle can still jam, and then another thickness usually gets past the snag.
const paddings = [2.4, 1.9, 2.8]

// The ropes have snagged if this many tugs in a row don't make a frame's worth of progress.
const patience = 800

// Ropes with less slack than this, in the picture's units, look straight.
const taut = 0.5

// Returns frames that end with two straight ropes, or none if the ropes snag.
export fn pulled(curves: Curves) -> List<Curves>? {
  for padding in paddings {
    if pulled_with(curves, padding) is some(frames) { return frames }
  }

  none
}

fn pulled_with(curves: Curves, padding: F64) -> List<Curves>? {
  diameter = padding * curves.thickness
  var cords = cords_of(curves, diameter)
  start = cords.slack() * diameter
  var frames: List<Curves> = [curves]
  var slack = start
  while slack > taut {
    // Each frame takes in as much rope as the last, until the pull eases off at the end.
    goal = slack - min(4.0 + start / 250.0, 0.12 * slack)
    if not tug_until(edit cords, goal / diameter) { return none }
    slack = cords.slack() * diameter
    frames.push(curves_of(cords, diameter, thickness_at(1.0 - slack / start, curves)))
  }

  frames
}

fn tug_until(edit cords: Cords, slack: F64) -> Bool {
  for _ in 0..patience {
    cords.tug()
    if cords.slack() <= slack { return true }
  }

  false
}

// As the square empties, the ropes swell to the thickness that they have when there's no tangle.
fn thickness_at(progress: F64, start: Curves) -> F64 {
  start.thickness + (Curves.of(Layout()).thickness - start.thickness) * progress.powi(6)
}

fn cords_of(curves: Curves, diameter: F64) -> Cords {
  Cords(curves.ropes.map(rope => smoothed(rope, diameter / 4.0).map(spot => {
    vec3(spot.at.x / diameter, spot.at.y / diameter, spot.height / curves.thickness)
  })))
}

fn curves_of(cords: Cords, diameter: F64, thickness: F64) -> Curves {
  ropes = cords.ropes().map(rope => rope.map(bead => Spot {
    at: Point { x: bead.x, y: bead.y } * diameter,
    height: bead.z * thickness,
  }))

  Curves { ropes, thickness }
}
