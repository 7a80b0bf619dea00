// Each move as a short film, whose frames show the ropes from before the move until they're at
// rest.
import math { pi }
import ./fraction { Move }
import ./knot { knot_of }
import ./layout { Layout, corner_angle }
import ./pins { goes_between, pins_for, pins_of }
import ./point { Point }
import ./settle { Errand, settle }
import ./tangle { Crossing, Tangle }

const rotating_frames = 36
const approaching_frames = 18
const settling_frames = 24

// Two carts pass each other once they're this angle from the middle of the right side.
const passing_angle = 0.03

// `layout` has to be how `tangle` lies. The last frame is then how it lies after the move.
pub fn film_of(move: Move, tangle: Tangle, layout: Layout) -> List<Layout> {
  claim if pins_of(layout) == pins_for(tangle.crossings) {
    goes_between(result, pins_of(layout), pins_for(knot_of(tangle).after(move).crossings))
  }

  match move {
    :rotate =>
      List.filled_by(rotating_frames + 1, i => rotating(layout, F64(i) / F64(rotating_frames)))
    :twist => twisting(layout, tangle.next_crossing(), tangle.crossings.size)
  }
}

pub fn last_frame_of(move: Move, tangle: Tangle, layout: Layout) -> Layout {
  claim if pins_of(layout) == pins_for(tangle.crossings) {
    pins_of(result) == pins_for(knot_of(tangle).after(move).crossings)
  }

  // A round can have any number of rotations, and filming them all would make it slow to open.
  if move == :rotate { return rotating(layout, 1.0) }
  film = film_of(move, tangle, layout)
  film[film.size - 1]
}

// The carts lead, and the middle of the tangle follows a moment later.
fn rotating(layout: Layout, progress: F64) -> Layout {
  layout.turned(radius => {
    lag = 0.2 * max(1.0 - radius, 0.0)
    eased((progress - lag) / 0.8) * pi / 2.0
  })
}

fn eased(progress: F64) -> F64 { (1.0 - (progress.clamp(0.0, 1.0) * pi).cos()) / 2.0 }

export fn twisting(start: Layout, crossing: Crossing, number: Int) -> List<Layout> {
  spec before = pins_of(start)
  spec after = before.crossed(crossing, number)
  claim goes_between(result, before, after)

  var frames: List<Layout> = [Layout { ..start, vaulting: crossing.over }]
  for i in 1..=approaching_frames {
    invariant goes_between(frames, before, before) and frames.size == i

    share = (F64(i) / F64(approaching_frames) * pi / 2.0).cos()
    add_frame(edit frames, errands(crossing, max(corner_angle * share, passing_angle)))
  }

  arrive(edit frames, errands(crossing, passing_angle))
  frames[frames.size - 1].cross(crossing, number)
  for i in 1..=approaching_frames {
    share = (F64(i) / F64(approaching_frames) * pi / 2.0).sin()
    add_frame(edit frames, errands(crossing, -corner_angle * share))
  }

  arrive(edit frames, errands(crossing, -corner_angle))
  for _ in 0..settling_frames {
    invariant goes_between(frames, before, after)

    add_frame(edit frames, [])
  }

  frames
}

// The cart that goes over is sent to this angle, and the other one to its mirror image.
fn errands(crossing: Crossing, angle: F64) -> List<Errand> {
  [
    Errand { cart: crossing.over, goal: Point.at_angle(angle) },
    Errand { cart: crossing.under, goal: Point.at_angle(-angle) },
  ]
}

// A cart can fall behind while rope gets out of its way, so this waits for it.
fn arrive(edit frames: List<Layout>, errands: [Errand]) {
  proved require not frames.is_empty()
  claim goes_on(frames, old frames)

  for _ in 0..200 {
    if have_arrived(frames[frames.size - 1], errands) { return }
    add_frame(edit frames, errands)
  }

  panic("a cart is stuck")
}

// The rope has to be inside the carts' circle too, so that they're free to pass each other.
fn have_arrived(layout: Layout, errands: [Errand]) -> Bool {
  errands.all(errand => layout.place_of(errand.cart).distance_to(errand.goal) < 0.001)
    and layout.ropes.all(rope => rope[1..rope.size - 1].all(bead => bead.at.length() < 0.99))
}

// Whether the only change is that frames were added, which are pinned as the last one was.
spec fn goes_on(frames: [Layout], earlier: [Layout]) -> Bool {
  0 < earlier.size <= frames.size
    and every i, frame in frames { pins_of(frame) == pins_of(earlier[min(i, earlier.size - 1)]) }
}

fn add_frame(edit frames: List<Layout>, errands: [Errand]) {
  claim goes_on(frames, old frames) and frames.size == old frames.size + 1

  var layout = copy frames[frames.size - 1]
  settle(edit layout, errands)
  frames.push(layout)
}
