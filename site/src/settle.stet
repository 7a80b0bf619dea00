// Lets the ropes slide into smooth curves that keep clear of each other.
//
// The forces mustn't make or lose a crossing. So the ropes are pinned together where they cross, in
// one step a bead moves less than half of the way to any rope that's near it, and each stretch
// keeps enough beads to stay open. Only the pins are proved.
import ./layout { Bead, Layout, fewest_beads }
import ./pins { passes_on, pins_of, same_passes }
import ./point { Point }
import ./tangle { Cart }

// A cart that's on its way somewhere.
pub data Errand { cart: Cart, goal: Point }

const steps_per_frame = 6

// These are the strengths of the forces, which were tuned by eye.
const tension = 0.02
const stiffness = 0.09
const repulsion = 0.022
const curb = 0.08
const gravity = 0.0005

// A bead keeps this share of its speed from one step to the next.
const glide = 0.85

// Ropes are pushed inside this radius, which leaves a lane for the carts.
const curb_radius = 0.82

// The ground slopes toward here. It's off center so that a long twist has a side to buckle to.
const low_point = Point { x: 0.02, y: 0.05 }

// A bead moves at most this share of the distance to a rope.
const safe_share = 0.45

// A stretch of rope from one crossing to another keeps this many beads, once it has them.
const fewest_between_crossings = 3

// The ropes as a graph. A node is a bead, or the two beads of a crossing.
type Mesh {
  nodes: List<Point>,
  velocities: List<Point>,
  // These are the nodes of each rope, in order.
  strands: List<List<Int>>,
  gap: F64,
}

// A node, and a stretch of rope between two others that's close to it. They push each other away
// while they're nearer than `range`.
type Neighbor { node: Int, from: Int, to: Int, range: F64 }

// Moves the ropes on by one frame of an animation.
pub fn settle(edit layout: Layout, errands: [Errand]) {
  claim pins_of(layout) == pins_of(old layout)

  layout.gap += (layout.fitting_gap() - layout.gap) * 0.1
  var mesh = Mesh.of(layout)
  neighbors = mesh.neighbors()
  var room = List<F64>()
  for _ in 0..steps_per_frame { room = mesh.step(neighbors, errands) }

  spacing = layout.spacing()
  for line, edit rope in layout.ropes {
    // No rope is added or taken away.
    invariant layout.ropes.size == (old layout.ropes).size

    // Each keeps its passes. The prover doesn't always find this by itself.
    invariant every j, other in layout.ropes {
      passes_on(other) == passes_on((old layout.ropes)[j])
    }

    strand = mesh.strands[line]
    spec unmoved = rope
    for i, edit bead in rope {
      // Moving a bead leaves it pinned as it was.
      invariant rope.size == unmoved.size
        and every j, other in rope { other.pass == unmoved[j].pass }

      bead.at = mesh.nodes[strand[i]]
      bead.velocity = mesh.velocities[strand[i]]
    }

    proof same_passes(rope, unmoved)
    rope = respaced(rope, spacing, strand.map(node => room[node]))
  }
}

// The first nodes are the crossings, so that each one's number is its node's too.
fn Mesh.of(layout: Layout) -> Mesh {
  var nodes = List.filled(layout.crossing_count(), Bead { at: Point {} })
  var strands = List<List<Int>>()
  for rope in layout.ropes {
    var strand = List<Int>()
    for bead in rope {
      strand.push(bead.pass?.crossing else nodes.size)
      if bead.pass is some(pass) { nodes[pass.crossing] = bead } else { nodes.push(bead) }
    }

    strands.push(strand)
  }

  Mesh {
    nodes: nodes.map(bead => bead.at),
    velocities: nodes.map(bead => bead.velocity),
    strands,
    gap: layout.gap,
  }
}

// Things that are further apart than the gap can't meet within one frame, at this speed.
fn Mesh.top_speed(self) -> F64 { @gap * safe_share / F64(steps_per_frame) }

fn Mesh.neighbors(self) -> List<Neighbor> {
  by_x = List.filled_by(@nodes.size, node => node).sorted_by(node => @nodes[node].x)
  var neighbors = List<Neighbor>()
  for strand in @strands {
    for i in 1..strand.size {
      (from, to) = (strand[i - 1], strand[i])
      middle = @nodes[from].toward(@nodes[to], 0.5)
      reach = @gap + middle.distance_to(@nodes[to])
      for node in by_x[by_x.partition_point(node => @nodes[node].x < middle.x - reach)..] {
        if @nodes[node].x > middle.x + reach { break }
        if node == from or node == to or @nodes[node].distance_to(middle) > reach { continue }
        neighbors.push(Neighbor { node, from, to, range: @range_between(node, strand, i) })
      }
    }
  }

  neighbors
}

// A node that's only a bead or two along the same rope can't be expected to keep the whole gap.
// The stretch of rope is the one that ends at `strand[end]`.
fn Mesh.range_between(self, node: Int, strand: [Int], end: Int) -> F64 {
  for beads in 1..=3 {
    if strand.get(end + beads) == node or strand.get(end - 1 - beads) == node {
      return @gap * F64(beads) / 4.0
    }
  }

  @gap
}

// Moves every node a little, and returns how far each could safely have gone.
fn Mesh.step(edit self, neighbors: [Neighbor], errands: [Errand]) -> List<F64> {
  var pushes = @nodes.map(inward_push)
  var room = List.filled(@nodes.size, @gap * safe_share)
  for strand in @strands { @straighten(strand, edit pushes) }
  for neighbor in neighbors { @keep_apart(neighbor, edit pushes, edit room) }

  for cart in Cart.all { @steer(cart, errands, edit pushes) }

  for node, push in pushes {
    @velocities[node] = (@velocities[node] * glide + push).limited_to(min(room[node], @top_speed()))
    @nodes[node] += @velocities[node]
  }

  room
}

// A cart ignores the forces. It heads for its goal, or else stands still.
fn Mesh.steer(edit self, cart: Cart, errands: [Errand], edit pushes: [Point]) {
  strand = @strands[Int(cart.line)]
  node = strand[if cart.is_at_head { 0 } else { strand.size - 1 }]
  goal = errands.first_where(errand => errand.cart == cart)?.goal else @nodes[node]
  pushes[node] = goal - @nodes[node]
  @velocities[node] = Point {}
}

fn inward_push(point: Point) -> Point {
  (point.limited_to(curb_radius) - point) * curb + (low_point - point) * gravity
}

fn Mesh.straighten(self, strand: [Int], edit pushes: [Point]) {
  for i in 1..strand.size {
    pull = (@nodes[strand[i]] - @nodes[strand[i - 1]]) * tension
    pushes[strand[i - 1]] += pull
    pushes[strand[i]] -= pull
  }

  for i in 1..strand.size - 1 {
    (before, node, after) = (strand[i - 1], strand[i], strand[i + 1])
    bend = @nodes[before] + @nodes[after] - @nodes[node] * 2.0
    pushes[node] += bend * (2.0 * stiffness)
    pushes[before] -= bend * stiffness
    pushes[after] -= bend * stiffness
  }
}

fn Mesh.keep_apart(self, neighbor: Neighbor, edit pushes: [Point], edit room: [F64]) {
  Neighbor { node, from, to, range } = neighbor
  share = @nodes[node].share_along(@nodes[from], @nodes[to])
  away = @nodes[node] - @nodes[from].toward(@nodes[to], share)
  distance = away.length()
  for end in [node, from, to] { room[end] = min(room[end], distance * safe_share) }
  if distance >= range { return }

  // The push grows without limit, so ropes can't be pressed flat against each other.
  crowding = range / distance - 1.0
  push = away * (repulsion * crowding * crowding)
  pushes[node] += push
  pushes[from] -= push * (1.0 - share)
  pushes[to] -= push * share
}

// Adds beads where the rope has stretched, and drops some where it has bunched up.
fn respaced(rope: [Bead], spacing: F64, room: [F64]) -> List<Bead> {
  claim passes_on(result) == passes_on(rope)

  var beads: List<Bead> = [rope[0]]
  var has_dropped = false
  for i in 1..rope.size {
    invariant passes_on(beads) == passes_on(rope[..i])

    has_dropped = not has_dropped
      and is_spare(rope, i, spacing, room[i])
      and not holds_crossings_apart(beads, rope[i + 1..])
    if has_dropped { continue }
    previous = beads[beads.size - 1].at
    if previous.distance_to(rope[i].at) > 1.4 * spacing {
      beads.push(Bead { at: previous.toward(rope[i].at, 0.5) })
    }

    beads.push(rope[i])
  }

  beads
}

// Dropping a bead is like moving it onto the line between its neighbors, so it needs room for that.
fn is_spare(rope: [Bead], i: Int, spacing: F64, room: F64) -> Bool {
  if rope.size <= fewest_beads or i == rope.size - 1 or rope[i].pass is not none { return false }
  (before, bead, after) = (rope[i - 1], rope[i].at, rope[i + 1])
  shortcut = before.at.toward(after.at, bead.share_along(before.at, after.at))
  before.at.distance_to(after.at) < 1.3 * spacing
    and bead.distance_to(shortcut) < min(room / 2.0, spacing / 12.0)
}

// Whether the bead between these two parts of a rope is one of the last on its stretch. Only beads
// hold a stretch open, and with too few the ropes around it would squeeze it to a blob, or to
// nothing. A loop, which starts and ends at the same crossing, needs the most.
fn holds_crossings_apart(behind: [Bead], ahead: [Bead]) -> Bool {
  start = behind.find_last_where(bead => bead.pass is not none) else return false
  end = ahead.find_where(bead => bead.pass is not none) else return false
  is_loop = behind[start].pass?.crossing == ahead[end].pass?.crossing
  behind.size - start + end <= (if is_loop { fewest_beads } else { fewest_between_crossings })
}
