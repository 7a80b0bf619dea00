import ./layout { Pass }
import ./letters { crowded_with }
import ./tangle { Cart }

// Plays the moves, and checks every frame of the last one's film.
fn check_last_film(moves: [Move]) {
  var tangle = Tangle(), frames: List<Layout> = [Layout()]
  for move in moves {
    frames = film_of(move, tangle, frames[frames.size - 1])
    tangle.make(move)
  }

  for frame in frames { expect stray_crossings(frame) == 0 }

  rest = frames[frames.size - 1]
  corners = [
    tangle.corners.bottom_right,
    tangle.corners.bottom_left,
    tangle.corners.top_left,
    tangle.corners.top_right,
  ]
  for i, cart in corners {
    expect rest.place_of(cart).distance_to(Point.at_angle(pi / 4.0 + F64(i) * pi / 2.0)) < 0.01
  }

  expect passes_along(rest, 0) == passes_of(:jiaozi, tangle).reversed() + passes_of(:bao, tangle)
  expect passes_along(rest, 1) == passes_of(:wonton, tangle).reversed() + passes_of(:tea, tangle)
}

fn passes_along(layout: Layout, rope: Int) -> List<Pass> {
  layout.ropes[rope].filter_map(bead => bead.pass)
}

fn passes_of(cart: Cart, tangle: Tangle) -> List<Pass> {
  var passes = List<Pass>()
  for number, crossing in tangle.crossings {
    if cart == crossing.over or cart == crossing.under {
      passes.push(Pass { crossing: number, is_over: cart == crossing.over })
    }
  }

  passes
}

// Counts the places where ropes cross without being pinned together.
fn stray_crossings(layout: Layout) -> Int {
  links =
    layout.ropes.flat_map(rope => List.filled_by(rope.size - 1, i => (rope[i].at, rope[i + 1].at)))
  links.sum(((a, b)) => links.count(((c, d)) => separates(a, b, c, d) and separates(c, d, a, b)))
}

fn separates(from: Point, to: Point, one: Point, other: Point) -> Bool {
  normal = Point { x: from.y - to.y, y: to.x - from.x }
  normal.dot(one - from) * normal.dot(other - from) < 0.0
}

test "the ropes only ever cross where the carts took them" (moves: [Move; 9]) {
  set_time_limit(120s)
  check_last_film(moves[..each(3, 9)])
}

test "a short rope that's twisted on itself at the edge of the square keeps its loop" {
  check_last_film([:rotate, :twist, :twist, :twist, :twist, :rotate, :rotate, :twist, :twist])
}

test "the most crossings that a tangle may have still fit" {
  set_time_limit(120s)
  check_last_film(crowded_with(each("T", "TTR", "RT")))
}
