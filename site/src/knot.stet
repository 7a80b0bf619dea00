// What any moves tie, written out plainly for claims to compare with. None of this is ever run.
import ./fraction { Move }
import ./tangle { Corners, Crossing, Tangle }

// All that there is to a tangle, but with endless rope and numbers of any size.
pub spec data Knot { top: Int, bottom: Int, corners: Corners, crossings: List<Crossing> }

pub spec fn knot_of(tangle: Tangle) -> Knot {
  Knot {
    top: tangle.fraction.top,
    bottom: tangle.fraction.bottom,
    corners: tangle.corners,
    crossings: tangle.crossings,
  }
}

pub spec fn Knot.after(self, move: Move) -> Knot {
  Corners { top_left, top_right, bottom_right, bottom_left } = @corners
  match move {
    :twist => Knot {
      top: @top + @bottom,
      bottom: @bottom,
      corners: Corners { ..@corners, top_right: bottom_right, bottom_right: top_right },
      crossings: @crossings + [Crossing { over: bottom_right, under: top_right }],
    }
    :rotate => Knot {
      // The sign is kept on top.
      top: if @top > 0 { -@bottom } else { @bottom },
      bottom: if @top > 0 { @top } else { -@top },
      corners: Corners {
        top_right: top_left,
        bottom_right: top_right,
        bottom_left: bottom_right,
        top_left: bottom_left,
      },
      crossings: @crossings,
    }
  }
}

// What the moves make of two separate lines.
pub spec fn tied(moves: [Move]) -> Knot {
  claim result.crossings.size == moves.count_of(:twist)
  claim result.bottom > 0 or (result.bottom == 0 and result.top > 0)

  last = moves.last() else return Knot {
    top: 0,
    bottom: 1,
    corners: Corners {
      top_left: :jiaozi,
      top_right: :bao,
      bottom_right: :tea,
      bottom_left: :wonton,
    },
    crossings: [],
  }

  tied(moves[..moves.size - 1]).after(last)
}

// Whether these moves would leave the lines free, without the ropes running out on the way.
pub spec fn Knot.is_freed_by(self, moves: [Move]) -> Bool {
  @after_all(moves).top == 0 and @crossings.size + moves.count_of(:twist) <= 30
}

pub spec fn Knot.after_all(self, moves: [Move]) -> Knot {
  decreases moves.size

  if moves.is_empty() { self } else { @after(moves[0]).after_all(moves[1..]) }
}

pub spec fn Knot.can_be_freed(self) -> Bool {
  any moves: List<Move> { @is_freed_by(moves) }
}

pub proof fn tied_in_two_parts(first: [Move], rest: [Move]) {
  claim tied(first + rest) == tied(first).after_all(rest)
  decreases rest.size

  if rest.is_empty() { return }
  tied_in_two_parts(first + [rest[0]], rest[1..])
}
