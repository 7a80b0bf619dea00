// The drawing's side of a game. Moves are made at once, and their films wait here to be shown.
import ./film { film_of }
import ./fraction { Move }
import ./layout { Layout }
import ./tangle { Tangle }

const frames_per_second = 60.0

// When films pile up, they're played faster, so that about this many frames' time is left.
const longest_wait = 64.0

pub type Reel {
  // This is how the ropes lie at rest, at first and then after each move.
  rests: List<Layout>,
  waiting: List<Layout> = [],
  // This is how far into `waiting` the showing has got.
  position: F64 = 0.0,
  speed: F64 = 1.0,
}

// The ropes as these moves leave two separate lines.
pub fn Reel.new(moves: [Move]) -> Reel {
  var reel = Reel { rests: [Layout()] }, tangle = Tangle()
  for move in moves {
    reel.play(move, tangle)
    reel.skip_to_end()
    tangle.make(move)
  }

  reel
}

// `before` is the tangle that the move is made on.
pub fn Reel.play(edit self, move: Move, before: Tangle) {
  film = film_of(move, before, @rests[@rests.size - 1])
  @rests.push(film[film.size - 1])
  @queue(film)
}

// Takes back the last move, by showing its film backward. `before` is the tangle that it was made
// on.
pub fn Reel.rewind(edit self, move: Move, before: Tangle) {
  @rests.truncate(@rests.size - 1)
  @queue(film_of(move, before, @rests[@rests.size - 1]).reversed())
}

fn Reel.queue(edit self, take film: List<Layout>) {
  @waiting.append(film)
  @speed = max((F64(@waiting.size) - @position) / longest_wait, 1.0)
}

pub fn Reel.is_playing(self) -> Bool { not @waiting.is_empty() }

pub fn Reel.frame(self) -> read Layout {
  if @is_playing() { @waiting[@position.to_int_clamped()] } else { @rests[@rests.size - 1] }
}

pub fn Reel.advance(edit self, seconds: F64) {
  @position += seconds * frames_per_second * @speed
  if @position >= F64(@waiting.size) { @skip_to_end() }
}

pub fn Reel.skip_to_end(edit self) {
  @waiting.clear()
  @position = 0.0
}
