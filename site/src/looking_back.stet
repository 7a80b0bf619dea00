// The page's state while looking back: the LookBack that's open, if any.
// Nothing here can reach the game's own round.
import ./look_back { LookBack, Way }
import ./motion { each_frame, wants_stillness }

pub var current: LookBack? = none

pub live is_open = @current is not none
live is_moving = @current?.is_moving() else false

pub fn open(take opened: LookBack) { @current = opened }
pub fn close() { @current = none }

pub fn forward() { change(look_back => look_back.forward()) }
pub fn back() { change(look_back => look_back.back()) }
pub fn go_to(step: Int) { change(look_back => look_back.go_to(step)) }
pub fn switch_to(way: Way) { change(look_back => look_back.switch_to(way)) }

fn change(apply: fn(edit LookBack)) {
  if edit @current is some(look_back) {
    apply(edit look_back)
    if wants_stillness() { look_back.skip_to_end() }
  }
}

task show_films {
  run while @is_moving

  await each_frame(seconds => change(look_back => look_back.advance(seconds)))
}
