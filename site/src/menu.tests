import ./fraction { Move }
import ./solver { shortest_way }
import ./tangle { Tangle }

// What a player would take each remark to say, with `now` in front of them. A remark that's new or
// reworded fails until its meaning is written here.
fn is_true(remark: Str, dish: Dish, now: Tangle) -> Bool {
  from_start = shortest_way(dish.puzzle().start.fraction)
  match remark {
    "At the very start, this order looks hopeless but takes only one twist." =>
      from_start == [Move.twist]
    "Twisting always goes the same way, so the best first move of this order is to rotate." =>
      from_start.first() == Move.rotate
    "Free lines run left to right. Ones that run top to bottom don't count, and no twist will help them." =>
      runs_across(now) or (not now.is_free() and now.fraction.after(:twist) == now.fraction)
    "When you're stuck, look at the crossings that are nearest to the carts." =>
      now.is_free() or not now.crossings.is_empty()
    "From its start, this order gets worse before it gets better." => gets_worse_first(from_start)
    "Rotating twice in a row never gets you any closer." => shortest_way(
      now.fraction.after(:rotate).after(:rotate)
    ).size >= shortest_way(now.fraction).size
    "This order started out as only three twists." =>
      dish.puzzle().setup == [Move.twist, :twist, :twist]
    else => small_talk.has(remark)
  }
}

// These say nothing about how the lines lie.
const small_talk = [
  "If you're lost, the hint shows the number behind the knot.",
  "Nobody in either line remembers who was first.",
  "Somebody has been in this line since Tuesday.",
  "Go gently. There's soup inside.",
  "The last order of the night comes tied up in string.",
]

fn runs_across(tangle: Tangle) -> Bool {
  tangle.corners.top_left.line == tangle.corners.top_right.line
}

// Whether it adds a crossing before the move that frees the lines.
fn gets_worse_first(way: [Move]) -> Bool { way.size > 1 and way[..way.size - 1].has(:twist) }

// Every tangle that up to this many moves can lead to, wins included.
fn tangles_within(moves: Int, tangle: Tangle) -> List<Tangle> {
  var found: List<Tangle> = [tangle]
  if moves == 0 or tangle.is_free() { return found }
  for move in Move.all {
    if not tangle.allows(move) { continue }
    var next = copy tangle
    next.make(move)
    found.append(tangles_within(moves - 1, next))
  }

  found
}

fn is_always_true(dish: Dish) -> Bool {
  var tangle = dish.puzzle().start

  // The player may stray at any point on the way to the win.
  for move in shortest_way(tangle.fraction) {
    if not tangles_within(7, tangle).all(now => is_true(dish.remark, dish, now)) { return false }
    tangle.make(move)
  }

  true
}

test "every order's remark is true at its start, after any moves and after the win" {
  expect Dish.all.filter(dish => not is_always_true(dish)) == []
}
