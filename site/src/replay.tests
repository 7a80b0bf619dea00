import ./menu { Dish }
import ./puzzle { Puzzle }
import ./samples { played }

fn replay_of(dish: Dish, letters: Str) -> Replay {
  Replay.of(played(:dish(dish), letters)) else panic("there's nothing to look back over")
}

fn opening_step(dish: Dish, letters: Str) -> Int { replay_of(dish, letters).step() }

test opening_step {
  :mandu, "RTTRTRTTT" => 2
  :mandu, "RTRTT"     => 0
  :momo, "RR"         => 1
  :gyoza, "TTR"       => 0
}

test "there's no looking back in the workshop, or before a move" {
  expect Replay.of(played(:workshop, "T")) is none and Replay.of(played(:dish(:momo), "")) is none
}

test "a step is filmed and stops at the ends, and a jump lands at rest" {
  var replay = replay_of(:jiaozi, "RT")
  replay.back()
  expect replay.step() == 0 and not replay.is_moving()
  for _ in 0..3 { replay.forward() }

  expect replay.step() == 2 and replay.is_moving() and replay.round().tangle.is_free()
  replay.go_to(each(0..=2))
  expect not replay.is_moving()
}

test "switching keeps a step that the ways share, and otherwise goes back to where they part" {
  // The shortest way is R T R T T, so the two have the same fifth move, but not the same third.
  var replay = replay_of(:mandu, "RTTRTRTTT")
  (step, shared) = each((0, 0), (1, 1), (2, 2), (3, 2), (5, 2), (9, 2))
  replay.go_to(step)
  replay.switch_to(:yours)
  expect replay.step() == step
  replay.switch_to(:shortest)
  expect replay.step() == shared and replay.listed().size == 5
  replay.go_to(5)
  replay.switch_to(:yours)
  expect replay.step() == 2 and replay.listed().size == 9
}

test "the shortest way goes on past an unfinished round, and switching back stops at its end" {
  var replay = replay_of(:khinkali, "RT")
  replay.go_to(2)
  replay.switch_to(:shortest)
  expect replay.step() == 2
  replay.go_to(8)
  replay.switch_to(:yours)
  expect replay.step() == 2
}

test "however a step is reached, it's the round that was played up to there, to the last bead" {
  var replay = replay_of(:momo, "RRTRT")
  replay.go_to(each(0, 5))
  replay.forward()
  replay.back()
  step = each(0..=5)
  replay.go_to(step)
  var at_rest = played(:dish(:momo), "RRTRT".first_bytes(step))
  at_rest.skip_to_end()
  expect replay.round() == at_rest.round and replay.frame() == at_rest.frame()
}

test "the shortest way can be stepped to its end, even where it takes all the rope" {
  set_time_limit(120s)
  word = each(Dish.zongzi.word, "TTTTTTTTTT", "R" + "T".repeat(30))
  puzzle = Puzzle.read(word) else panic("that isn't a puzzle")
  var replay = Replay.of(played(:special(puzzle), "R")) else panic("there's no look back")
  replay.switch_to(:shortest)
  for _ in 0..puzzle.par { replay.forward() }

  expect replay.step() == puzzle.par and replay.round().tangle.is_free()
}
