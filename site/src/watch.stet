// The look back that's open, if any. Nothing here can reach the game's own round.
import ./motion { each_frame, wants_stillness }
import ./replay { Replay, Way }

pub var replay: Replay? = none

pub live is_open = @replay is not none
live is_moving = @replay?.is_moving() else false

pub fn open(take opened: Replay) { @replay = opened }
pub fn close() { @replay = none }

pub fn forward() { change(replay => replay.forward()) }
pub fn back() { change(replay => replay.back()) }
pub fn go_to(step: Int) { change(replay => replay.go_to(step)) }
pub fn switch_to(way: Way) { change(replay => replay.switch_to(way)) }

fn change(apply: fn(edit Replay)) {
  if edit @replay is some(replay) {
    apply(edit replay)
    if wants_stillness() { replay.skip_to_end() }
  }
}

task show_films {
  run while @is_moving

  await each_frame(seconds => change(replay => replay.advance(seconds)))
}
