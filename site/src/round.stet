// The moves that a player has made so far, and where they've led.
import ./fraction { Move }
import ./knot { knot_of }
import ./tangle { Tangle }

pub data Step { before: Tangle, move: Move }

pub type Round { pub readonly tangle: Tangle, pub readonly steps: List<Step> }
  // Each step leads to the next, and the last one leads to the tangle as it is now. That goes for
  // the crossings and the corners, as well as the fraction.
  claim every i, step in @steps {
    knot_of(step.before).after(step.move)
      == knot_of(if i + 1 < @steps.size { @steps[i + 1].before } else { @tangle })
  }

pub fn Round.new(start: Tangle) -> Round {
  claim result.tangle == start and result.steps.is_empty()

  Round { tangle: start, steps: [] }
}

pub fn Round.moves(self) -> List<Move> { @steps.map(step => step.move) }

pub fn Round.make(edit self, move: Move) {
  require @tangle.allows(move)
  claim @steps == old @steps + [Step { before: old @tangle, move }]

  @steps.push(Step { before: @tangle, move })
  @tangle.make(move)
}

// Takes back the last step, and returns it.
pub fn Round.undo(edit self) -> Step? {
  claim result == (old @steps).last()
  claim if result is some(step) {
    @tangle == step.before and @steps + [step] == old @steps
  } else {
    self == old self
  }

  step = try @steps.pop()
  @tangle = step.before
  step
}

// Takes back every step after the first `count`.
pub fn Round.cut_back(edit self, count: Int) {
  require 0 <= count <= @steps.size
  claim @steps == (old @steps)[..count]
  claim @tangle
    == (if count < (old @steps).size { (old @steps)[count].before } else { old @tangle })

  if count == @steps.size { return }
  @tangle = @steps[count].before
  @steps.truncate(count)
}
