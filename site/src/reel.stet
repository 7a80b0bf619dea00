// The drawing's side of a game. Moves are made at once, and their films wait here to be shown.
import ./film { film_of, last_frame_of }
import ./fraction { Move }
import ./knot { knot_of, tied }
import ./layout { Layout }
import ./pins { Pins, goes_between, pins_for, pins_of }
import ./tangle { Tangle }

const frames_per_second = 60.0

// When films pile up, they're played faster, so that about this many frames' time is left.
const longest_wait = 64.0

pub type Reel {
  // These are the moves that have been played and not rewound.
  pub readonly moves: ProofOnly<List<Move>> = proof_only([]),
  // This is how the ropes lie at rest, at first and then after each move.
  rests: List<Layout>,
  waiting: List<Layout> = [],
  // This is how far into `waiting` the showing has got.
  position: F64 = 0.0,
  speed: F64 = 1.0,
}
  claim @rests.size == @moves.size + 1
  claim every i, rest in @rests { pins_of(rest) == pins_after(@moves[..i]) }

pub spec fn pins_after(moves: [Move]) -> Pins { pins_for(tied(moves).crossings) }

// Whether this waits to show all that `earlier` did, and then a film from its crossings to its
// own.
spec fn Reel.follows(self, earlier: Reel) -> Bool {
  earlier.waiting.size < @waiting.size
    and identical(@waiting[..earlier.waiting.size], earlier.waiting)
    and goes_between(
      @waiting[earlier.waiting.size..],
      pins_after(earlier.moves),
      pins_after(@moves),
    )
}

// The ropes as these moves leave two separate lines.
pub fn Reel.new(moves: [Move]) -> Reel {
  claim result.moves == moves and not result.is_playing()

  var reel = Reel { rests: [Layout()] }, tangle = Tangle()
  for move in moves {
    reel.jump(move, tangle)
    tangle.make(move)
  }

  reel
}

// `before` is the tangle that the move is made on.
pub fn Reel.play(edit self, move: Move, before: Tangle) {
  proved require knot_of(before) == tied(@moves)
  claim @moves == old @moves + [move] and @follows(old self)

  film = film_of(move, before, @rests[@rests.size - 1])
  @moves = proof_only(@moves + [move])
  @rests.push(film[film.size - 1])
  @queue(film)
}

// Leaves the ropes as `play` would, with no film to show.
pub fn Reel.jump(edit self, move: Move, before: Tangle) {
  proved require knot_of(before) == tied(@moves)
  claim @moves == old @moves + [move] and @is_playing() == old @is_playing()

  rest = last_frame_of(move, before, @rests[@rests.size - 1])
  @moves = proof_only(@moves + [move])
  @rests.push(rest)
}

// Takes back the last move, by showing its film backward. `before` is the tangle that it was made
// on.
pub fn Reel.rewind(edit self, move: Move, before: Tangle) {
  proved require @moves.last() == move and knot_of(before) == tied(@moves[..@moves.size - 1])
  claim @moves + [move] == old @moves and @follows(old self)

  @moves = proof_only(@moves[..@moves.size - 1])
  @rests.truncate(@rests.size - 1)
  @queue(film_of(move, before, @rests[@rests.size - 1]).reversed())
}

// Keeps only this many moves, with no film to show.
pub fn Reel.cut_back(edit self, count: Int) {
  proved require 0 <= count <= @moves.size
  claim @moves == (old @moves)[..count] and not @is_playing()

  @moves = proof_only(@moves[..count])
  @rests.truncate(count + 1)
  @skip_to_end()
}

fn Reel.queue(edit self, take film: List<Layout>) {
  @waiting.append(film)
  @speed = max((F64(@waiting.size) - @position) / longest_wait, 1.0)
}

pub fn Reel.is_playing(self) -> Bool { not @waiting.is_empty() }

pub fn Reel.frame(self) -> read Layout {
  claim if not @is_playing() { pins_of(result) == pins_after(@moves) }

  if @is_playing() { @waiting[@position.to_int_clamped()] } else { @rests[@rests.size - 1] }
}

pub fn Reel.advance(edit self, seconds: F64) {
  @position += seconds * frames_per_second * @speed
  if @position >= F64(@waiting.size) { @skip_to_end() }
}

pub fn Reel.skip_to_end(edit self) {
  @waiting.clear()
  @position = 0.0
}
