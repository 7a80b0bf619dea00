// The game that's being played, and the things that a player can do to it.
import ./curve { Curves }
import ./fraction { Move }
import ./reel { Reel }
import ./tangle { Tangle }

pub var tangle = Tangle()
var reel = Reel([])

pub live frame = @reel.frame()
pub live curves = Curves.of(@frame)
pub live is_moving = @reel.is_playing()

pub fn make(move: Move) {
  if not @tangle.allows(move) { return }
  @reel.play(move, @tangle)
  @tangle.make(move)
  if wants_stillness() { @reel.skip_to_end() }
}

fn wants_stillness() -> Bool { Window.matches_media("(prefers-reduced-motion: reduce)") }

task show_films {
  run while @is_moving

  var last_frame = await Window.next_frame()
  loop {
    now = await Window.next_frame()
    @reel.advance((now - last_frame) / 1000.0)
    last_frame = now
  }
}
