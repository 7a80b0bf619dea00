// The crossings that a layout's ropes are pinned together at, and those that a tangle calls for.
// This is only for claims. It says nothing of where the beads lie, which is left to tests.
import ./layout { Bead, Layout, Pass }
import ./tangle { Cart, Crossing, Line }

// Each rope's ways over and under, from its head to its tail.
pub spec data Pins { red: List<Pass>, jade: List<Pass> }

pub spec fn passes_on(rope: [Bead]) -> [Pass] {
  rope.flat_map(bead => if bead.pass is some(pass) { [pass] } else { [] })
}

pub spec fn pins_of(layout: Layout) -> Pins {
  Pins { red: passes_of(layout, :red), jade: passes_of(layout, :jade) }
}

spec fn passes_of(layout: Layout, line: Line) -> [Pass] {
  if Int(line) < layout.ropes.size { passes_on(layout.ropes[Int(line)]) } else { [] }
}

pub spec fn pins_for(crossings: [Crossing]) -> Pins {
  last = crossings.last() else return Pins { red: [], jade: [] }
  number = crossings.size - 1
  pins_for(crossings[..number]).crossed(last, number)
}

pub spec fn Pins.crossed(self, crossing: Crossing, number: Int) -> Pins {
  @passed(crossing.over, Pass { crossing: number, is_over: true })
    .passed(crossing.under, Pass { crossing: number, is_over: false })
}

// A cart adds a pass at its own end of its own rope.
pub spec fn Pins.passed(self, cart: Cart, pass: Pass) -> Pins {
  match cart {
    :jiaozi => Pins { ..self, red: [pass] + @red }
    :bao => Pins { ..self, red: @red + [pass] }
    :wonton => Pins { ..self, jade: [pass] + @jade }
    :tea => Pins { ..self, jade: @jade + [pass] }
  }
}

// Whether a film starts with one set of pins and ends with another, and never has any but those.
pub spec fn goes_between(frames: [Layout], before: Pins, after: Pins) -> Bool {
  frames.size > 0
    and pins_of(frames[0]) == before
    and pins_of(frames[frames.size - 1]) == after
    and every frame in frames { pins_of(frame) == before or pins_of(frame) == after }
}

pub proof fn same_passes(rope: [Bead], other: [Bead]) {
  require rope.size == other.size and every i, bead in rope { bead.pass == other[i].pass }
  claim passes_on(rope) == passes_on(other)

  if rope.size > 0 { same_passes(rope[..rope.size - 1], other[..other.size - 1]) }
}
