// A tangle of two ropes: where the four carts stand, which has passed over which, and the fraction
// that it all adds up to. Nothing here knows where the ropes lie on the ground.
import ./fraction { Fraction, Move, is_written }
import ./knot { knot_of, tied }

// The ropes are only so long, and a drawing with more crossings than this couldn't be followed.
pub const most_crossings = 30

pub type Line = red | jade

// Each rope is tied to a cart at both ends.
pub table Cart | line: Line | is_at_head: Bool {
  jiaozi       | :red       | true
  bao          | :red       | false
  wonton       | :jade      | true
  tea          | :jade      | false
}

pub data Corners { top_left: Cart, top_right: Cart, bottom_right: Cart, bottom_left: Cart }

// One cart has taken its rope over another's.
pub data Crossing { over: Cart, under: Cart }

pub type Tangle {
  pub readonly fraction: Fraction,
  pub readonly corners: Corners,
  // These are in the order that they were made.
  pub readonly crossings: List<Crossing>,
}
  claim @crossings.size <= most_crossings
  claim are_different(@corners)
  // The numbers stay far below the size at which a browser would have to round them.
  claim @fraction.top.abs() + @fraction.bottom <= 1 << @crossings.size
  // The fraction is the one that a knot theorist would read from the crossings alone.
  claim is_read_from(@fraction, @crossings, @corners)

spec fn are_different(corners: Corners) -> Bool {
  Corners { top_left, top_right, bottom_right, bottom_left } = corners
  top_left != top_right
    and top_left != bottom_right
    and top_left != bottom_left
    and top_right != bottom_right
    and top_right != bottom_left
    and bottom_right != bottom_left
}

// This is Fox's coloring of a knot. The red rope starts as 0 and the jade one as 1, and a rope that
// goes under another comes out with its number reflected in the other's.
spec fn color(cart: Cart, crossings: [Crossing]) -> Int {
  claim result.floor_mod(2) == (if cart.line == :red { 0 } else { 1 })

  last = crossings.last() else return if cart.line == :red { 0 } else { 1 }
  earlier = crossings[..crossings.size - 1]
  if cart != last.under { return color(cart, earlier) }
  2 * color(last.over, earlier) - color(cart, earlier)
}

// Kauffman and Lambropoulou showed that a tangle's fraction is the change in color across its top,
// divided by the change down its side. The opposite sides have to agree.
spec fn is_read_from(fraction: Fraction, crossings: [Crossing], corners: Corners) -> Bool {
  across = color(corners.top_right, crossings) - color(corners.top_left, crossings)
  down = color(corners.bottom_right, crossings) - color(corners.top_right, crossings)
  is_written(fraction, across, down)
    and color(corners.bottom_left, crossings) - color(corners.top_left, crossings) == down
}

// Two separate lines, the red one along the top and the jade one along the bottom.
pub fn Tangle.new() -> Tangle {
  claim result.fraction.top == 0 and result.crossings.is_empty()
  claim knot_of(result) == tied([])

  Tangle {
    fraction: Fraction.zero(),
    corners: Corners {
      top_left: :jiaozi,
      top_right: :bao,
      bottom_right: :tea,
      bottom_left: :wonton,
    },
    crossings: [],
  }
}

pub fn Tangle.is_free(self) -> Bool {
  claim result == (@fraction.top == 0)

  // Lines that are called free never run from the top of the square to the bottom.
  claim if result { @corners.top_left.line == @corners.top_right.line }

  @fraction.is_zero()
}

pub fn Tangle.allows(self, move: Move) -> Bool {
  claim result == (knot_of(self).after(move).crossings.size <= 30)

  move == :rotate or @crossings.size < most_crossings
}

// In a twist, the two carts on the right change places, and the lower one goes over the upper. In a
// rotation, every cart goes on to the next corner clockwise.
pub fn Tangle.make(edit self, move: Move) {
  require @allows(move)
  claim never panics
  claim @fraction == (old @fraction).after(move)
  claim if move == :rotate { @crossings == old @crossings }
  claim if move == :twist { @crossings == old @crossings + [old @next_crossing()] }
  claim knot_of(self) == knot_of(old self).after(move)

  Corners { top_left, top_right, bottom_right, bottom_left } = @corners
  if move == :twist { @crossings.push(@next_crossing()) }
  @fraction = @fraction.after(move)
  @corners = match move {
    :twist => Corners { top_left, top_right: bottom_right, bottom_right: top_right, bottom_left }
    :rotate => Corners {
      top_left: bottom_left,
      top_right: top_left,
      bottom_right: top_right,
      bottom_left: bottom_right,
    }
  }
}

// The crossing that a twist would make now.
pub fn Tangle.next_crossing(self) -> Crossing {
  Crossing { over: @corners.bottom_right, under: @corners.top_right }
}
