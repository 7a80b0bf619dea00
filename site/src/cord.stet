// Two ropes as real ones behave, with a thickness and no friction. Here they can slide over each
// other, and so lose their crossings, but they're too firm to pass through each other.
import vectors { Vec3, vec3 }

// Distances are in diameters of the rope, which is a string of beads this far apart.
const spacing = 0.5

const tension = 0.12
const firmness = 0.15

// With longer steps, or more of them between respacings, one rope can slip between another's beads.
const top_speed = 0.04
const steps_per_tug = 4

pub type Bead = Vec3<F64>

// The beads of both ropes, with the second rope's starting at `second`.
pub type Cords { beads: List<Bead>, second: Int }

pub fn Cords.new(ropes: [List<Bead>]) -> Cords {
  first = respaced(ropes[0])
  Cords { second: first.size, beads: first + respaced(ropes[1]) }
}

pub fn Cords.ropes(self) -> List<List<Bead>> { [@beads[..@second], @beads[@second..]] }

// How much longer the ropes are than straight ones would be.
pub fn Cords.slack(self) -> F64 { slack_of(@beads[..@second]) + slack_of(@beads[@second..]) }

// Takes in a little of the slack, if it can.
pub fn Cords.tug(edit self) {
  pairs = @close_pairs()
  for _ in 0..steps_per_tug { @step(pairs) }

  self = Cords(@ropes())
}

// The beads that might touch during a tug, apart from those that are next to each other anyway.
fn Cords.close_pairs(self) -> List<(Int, Int)> {
  reach = 1.0 + 2.0 * top_speed * F64(steps_per_tug)
  by_x = List.filled_by(@beads.size, i => i).sorted_by(i => @beads[i].x)
  var pairs = List<(Int, Int)>()
  for rank, i in by_x {
    for j in by_x[rank + 1..] {
      if @beads[j].x - @beads[i].x > reach { break }
      if (i - j).abs() > 2 and (@beads[j] - @beads[i]).length() < reach { pairs.push((i, j)) }
    }
  }

  pairs
}

fn Cords.step(edit self, pairs: [(Int, Int)]) {
  var pushes = List.filled(@beads.size, vec3(0.0, 0.0, 0.0))
  for (i, j) in pairs {
    away = @beads[i] - @beads[j]
    distance = away.length()
    if distance >= 1.0 { continue }
    push = away * (firmness * (1.0 / distance - 1.0) / distance)
    pushes[i] += push
    pushes[j] -= push
  }

  for i in 0..@beads.size {
    if not @is_end(i) {
      pushes[i] += (@beads[i - 1] + @beads[i + 1] - @beads[i] * 2.0) * tension
    }
  }

  for i, push in pushes {
    if not @is_end(i) { @beads[i] += push * min(top_speed / push.length(), 1.0) }
  }
}

fn Cords.is_end(self, i: Int) -> Bool {
  i == 0 or i == @second - 1 or i == @second or i == @beads.size - 1
}

fn slack_of(rope: [Bead]) -> F64 { length_of(rope) - (rope[rope.size - 1] - rope[0]).length() }

fn length_of(rope: [Bead]) -> F64 {
  var length = 0.0
  for i in 1..rope.size { length += (rope[i] - rope[i - 1]).length() }

  length
}

// Spreads beads evenly along the rope, which takes away those that it no longer needs.
fn respaced(rope: [Bead]) -> List<Bead> {
  length = length_of(rope)
  links = (length / spacing).ceil().to_int_clamped()
  step = length / F64(links)
  var beads: List<Bead> = [rope[0]]
  var ahead = step
  for i in 1..rope.size {
    link = (rope[i] - rope[i - 1]).length()
    while ahead < link and beads.size < links {
      beads.push(rope[i - 1].mix(rope[i], ahead / link))
      ahead += step
    }

    ahead -= link
  }

  beads.push(rope[rope.size - 1])
  beads
}
