// Reads a tangle from its painted paths, as someone would who had only the picture to go by. It
// shares no code with the page but Point.
import math { pi }
import ./point { Point }

// A path of one rope, which is 0 or 1.
pub data Painted { rope: Int, path: Text }

// The fraction is top/bottom, give or take a common factor.
pub data Reading { crossings: Int, top: F64, bottom: F64 }

pub fn Reading.has_fraction(self, top: Int, bottom: Int) -> Bool {
  (@top * F64(bottom) - @bottom * F64(top)).abs() < 1e-7 * (@top.abs() + @bottom.abs())
}

// A straight piece of rope. One with a higher `order` was painted later, and so is on top.
data Piece { from: Point, to: Point, order: Int }

// `over` and `under` are places along the ropes, as a piece's index plus how far along it they are.
data Meeting { over: F64, under: F64, at: Point }

// What's met on a walk along the first rope and then the second, each from its head. Crossings are
// numbered as they're first met, so "+0 -1 | -0 +1" is over one and under the next, and then back.
pub fn read_weave(paths: [Painted]) -> Text {
  first = pieces_of(0, paths)
  var passes = List<(F64, Int, Bool)>()
  for number, meeting in meetings_of(first + pieces_of(1, paths)) {
    passes.push((meeting.over, number, true))
    passes.push((meeting.under, number, false))
  }

  passes.sort_by(pass => pass.0)
  on_first = passes.count(pass => pass.0 < F64(first.size))
  weave_of(passes.map(pass => (pass.1, pass.2)), on_first)
}

// Each pass is a crossing's name, and whether the rope is on top there.
pub fn weave_of(passes: [(Int, Bool)], on_first: Int) -> Text {
  var numbers = Map<Int, Int>(), words = List<Text>()
  for (crossing, is_over) in passes {
    next = numbers.size
    words.push("{if is_over { "+" } else { "-" }}{numbers.get_or_insert(crossing, next)}")
  }

  words.insert(on_first, "|")
  words.join(" ")
}

pub fn read_crossing_places(paths: [Painted]) -> List<Point> {
  meetings_of(pieces_of(0, paths) + pieces_of(1, paths)).map(meeting => meeting.at)
}

// Counts the crossings that have run together into a blob, in ropes of this width. A crossing is
// taken to be clear if some small circle around it passes over the ground four separate times.
pub fn count_blurred_crossings(paths: [Painted], width: F64) -> Int {
  pieces = pieces_of(0, paths) + pieces_of(1, paths)
  meetings_of(pieces).count(meeting => {
    near = pieces.filter(piece => piece.from.distance_to(meeting.at) < 4.0 * width)
    [0.75, 1.0, 1.25, 1.5, 2.0, 2.5].all(
      widths => gaps_on_circle(meeting.at, widths * width, near, width) < 4
    )
  })
}

fn gaps_on_circle(middle: Point, radius: F64, pieces: [Piece], width: F64) -> Int {
  is_covered = List.filled_by(72, i => {
    at = middle + Point.at_angle(F64(i) * pi / 36.0) * radius
    pieces.any(piece => {
      nearest = piece.from.toward(piece.to, at.share_along(piece.from, piece.to))
      at.distance_to(nearest) <= width / 2.0
    })
  })

  var gaps = 0
  for i, covered in is_covered {
    if covered and not is_covered[(i + 1) % is_covered.size] { gaps += 1 }
  }

  gaps
}

pub fn read_picture(paths: [Painted]) -> Reading {
  first = pieces_of(0, paths)
  pieces = first + pieces_of(1, paths)
  meetings = meetings_of(pieces)

  // The ropes are cut wherever they go under, and the parts are numbered in order.
  cuts = (meetings.map(meeting => meeting.under) + [F64(first.size) - 1e-9]).sorted_by(cut => cut)
  ends: List<(Point, Int)> = [
    (pieces[0].from, 0),
    (pieces[first.size - 1].to, part_at(F64(first.size) - 1e-6, cuts)),
    (pieces[first.size].from, part_at(F64(first.size), cuts)),
    (pieces[pieces.size - 1].to, cuts.size),
  ]

  (top_left, top_right, bottom_right) =
    (corner(ends, -1.0, -1.0), corner(ends, 1.0, -1.0), corner(ends, 1.0, 1.0))

  // At each crossing, the part on top has the mean of the colors of the two parts below. Two more
  // equations fix the colors, in a way that no fraction can contradict.
  size = cuts.size + 1
  var rows = meetings.map(meeting => {
    under = part_at(meeting.under, cuts)
    equation(size, [(part_at(meeting.over, cuts), 2.0), (under, -1.0), (under + 1, -1.0)], 0.0)
  })

  rows.push(equation(size, [(top_left, 1.0)], 0.0))
  rows.push(equation(size, [(top_right, 1.0), (bottom_right, 2.0.sqrt())], 1.0))
  colors = solved(rows)
  Reading {
    crossings: meetings.size,
    top: colors[top_right] - colors[top_left],
    bottom: colors[bottom_right] - colors[top_right],
  }
}

fn part_at(place: F64, cuts: [F64]) -> Int { cuts.count(cut => cut < place) }

fn corner(ends: [(Point, Int)], x: F64, y: F64) -> Int {
  (_, part) = ends.first_where(((at, _)) => at.x * x > 0.0 and at.y * y > 0.0)
    else panic("no rope ends in a corner")
  part
}

// Joins a rope's pieces end to end.
fn pieces_of(rope: Int, paths: [Painted]) -> List<Piece> {
  var runs = List<List<Piece>>()
  for order, painted in paths {
    if painted.rope != rope { continue }
    for run in painted.path.split('M') {
      points = run.words().list().map(point_from)
      if points.is_empty() { continue }
      runs.push(List.filled_by(points.size - 1, i => Piece {
        from: points[i],
        to: points[i + 1],
        order,
      }))
    }
  }

  var joined = runs.pop() else panic("a rope isn't painted")
  while not runs.is_empty() {
    if runs.find_where(run => run[0].from == joined[joined.size - 1].to) is some(next) {
      joined.append(runs.remove(next))
    } else {
      before = runs.find_where(run => run[run.size - 1].to == joined[0].from)
        else panic("a rope is broken")
      joined = runs.remove(before) + joined
    }
  }

  joined
}

pub fn point_from(text: Str) -> Point {
  (x, y) = text.cut(',')
  Point { x: x.to_float() else panic("no x"), y: (y else "").to_float() else panic("no y") }
}

fn meetings_of(pieces: [Piece]) -> List<Meeting> {
  var meetings = List<Meeting>()
  from_the_left = List
    .filled_by(pieces.size, i => (min(pieces[i].from.x, pieces[i].to.x), i))
    .sorted_by(((left, _)) => left)
  for rank, (_, i) in from_the_left {
    a = pieces[i]
    for (left, j) in from_the_left[rank + 1..] {
      if left > max(a.from.x, a.to.x) + 0.01 { break }
      if (i - j).abs() < 2 { continue }
      b = pieces[j]
      along_a = share_where_cut(a, b) else continue
      along_b = share_where_cut(b, a) else continue
      if a.order == b.order { panic("neither rope is on top") }
      (on_a, on_b) = (F64(i) + along_a, F64(j) + along_b)
      at = a.from.toward(a.to, along_a)
      meetings.push(
        if a.order > b.order {
          Meeting { over: on_a, under: on_b, at }
        } else {
          Meeting { over: on_b, under: on_a, at }
        }
      )
    }
  }

  meetings
}

// How far along `piece` the line through `knife` cuts it. The piece that was painted later is
// nudged, so that a corner of one never lies exactly on the other.
fn share_where_cut(piece: Piece, knife: Piece) -> F64? {
  nudge = Point { x: 0.000314, y: 0.000271 } * (if piece.order > knife.order { 1.0 } else { -1.0 })
  normal = Point { x: knife.from.y - knife.to.y, y: knife.to.x - knife.from.x }
  (start, end) =
    (normal.dot(piece.from + nudge - knife.from), normal.dot(piece.to + nudge - knife.from))
  if start * end < 0.0 { start / (start - end) } else { none }
}

fn equation(size: Int, terms: [(Int, F64)], total: F64) -> List<F64> {
  var row = List.filled(size, 0.0) + [total]
  for (part, factor) in terms { row[part] += factor }

  row
}

// Gaussian elimination.
fn solved(take rows: List<List<F64>>) -> List<F64> {
  for i in 0..rows.size {
    rows[i..].sort_by(row => -row[i].abs())
    pivot = rows[i].map(x => x / rows[i][i])
    for edit row in rows {
      row = List.filled_by(row.size, j => row[j] - row[i] * pivot[j])
    }

    rows[i] = pivot
  }

  rows.map(row => row[row.size - 1])
}

test "the reader tells a twist from its mirror image" {
  rising = Painted { rope: 0, path: "M-9,9 -5,5 5,-5 9,-9" }
  falling = Painted { rope: 1, path: "M-9,-9 -5,-5 5,5 9,9" }
  expect read_picture([falling, rising]).has_fraction(1, 1)
  expect read_picture([rising, falling]).has_fraction(-1, 1)
  expect not read_picture([rising, falling]).has_fraction(1, 1)
  expect read_weave([falling, rising]) == "+0 | -0" and read_weave([rising, falling]) == "-0 | +0"
}

test "the reader tells an open loop from one that the rope's own width fills" {
  looped = [
    Painted { rope: 0, path: "M-20,20 -5,5 5,-5 0,-10" },
    Painted { rope: 0, path: "M0,-10 -5,-5 5,5 20,20" },
    Painted { rope: 1, path: "M-20,90 20,90" },
  ]
  expect count_blurred_crossings(looped, 4.0) == 0 and count_blurred_crossings(looped, 9.0) == 1
}
