// Pulling the ropes tight once they're free, and letting them fall back into their tangle.
import ./curve { Curves }
import ./motion { each_frame, wants_stillness }
import ./pull { pulled }

const frames_per_second = 50.0

var film: List<Curves> = []
var position = 0.0
pub var is_pulling = false
pub var has_snagged = false

live last_position = F64(@film.size - 1)
live goal = if @is_pulling { @last_position } else { 0.0 }

// This is none while the ropes lie as the moves left them.
pub live curves: Curves? = if @position > 0.0 { @film[@position.to_int_clamped()] } else { none }
pub live is_taut = @is_pulling and @position == @last_position

pub fn pull(slack: Curves) {
  if @film.is_empty() { @film = pulled(slack) else [] }
  @has_snagged = @film.is_empty()
  @is_pulling = not @has_snagged
  if wants_stillness() { @position = @goal }
}

pub fn let_go() {
  @is_pulling = false
  if wants_stillness() { @position = 0.0 }
}

// The film is of one tangle, so it's thrown away whenever that changes.
pub fn forget() {
  claim @curves is none and not @is_pulling

  @film = []
  @position = 0.0
  @is_pulling = false
  @has_snagged = false
}

task show_film {
  run while @position != @goal

  await each_frame(seconds => {
    frames = seconds * frames_per_second
    @position = @goal.clamp(@position - 2.0 * frames, @position + frames)
  })
}
