import ./menu { Dish }
import ./puzzle { Puzzle }
import ./samples { played }

fn look_back_of(dish: Dish, letters: Str) -> LookBack {
  LookBack.of(played(:dish(dish), letters)) else panic("there's nothing to look back over")
}

fn opening_step(dish: Dish, letters: Str) -> Int { look_back_of(dish, letters).step() }

test opening_step {
  :mandu, "RTTRTRTTT" => 2
  :mandu, "RTRTT"     => 0
  :momo, "RR"         => 1
  :gyoza, "TTR"       => 0
}

test "there's no looking back in the workshop, or before a move" {
  expect LookBack.of(played(:workshop, "T")) is none
    and LookBack.of(played(:dish(:momo), "")) is none
}

test "a step is filmed and stops at the ends, and a jump lands at rest" {
  var look_back = look_back_of(:jiaozi, "RT")
  look_back.back()
  expect look_back.step() == 0 and not look_back.is_moving()
  for _ in 0..3 { look_back.forward() }

  expect look_back.step() == 2 and look_back.is_moving() and look_back.round().tangle.is_free()
  look_back.go_to(each(0..=2))
  expect not look_back.is_moving()
}

test "switching keeps a step that the ways share, and otherwise goes back to where they part" {
  // The shortest way is R T R T T, so the two have the same fifth move, but not the same third.
  var look_back = look_back_of(:mandu, "RTTRTRTTT")
  (step, shared) = each((0, 0), (1, 1), (2, 2), (3, 2), (5, 2), (9, 2))
  look_back.go_to(step)
  look_back.switch_to(:yours)
  expect look_back.step() == step
  look_back.switch_to(:shortest)
  expect look_back.step() == shared and look_back.listed().size == 5
  look_back.go_to(5)
  look_back.switch_to(:yours)
  expect look_back.step() == 2 and look_back.listed().size == 9
}

test "the shortest way goes on past an unfinished round, and switching back stops at its end" {
  var look_back = look_back_of(:khinkali, "RT")
  look_back.go_to(2)
  look_back.switch_to(:shortest)
  expect look_back.step() == 2
  look_back.go_to(8)
  look_back.switch_to(:yours)
  expect look_back.step() == 2
}

test "however a step is reached, it's the round that was played up to there, to the last bead" {
  var look_back = look_back_of(:momo, "RRTRT")
  look_back.go_to(each(0, 5))
  look_back.forward()
  look_back.back()
  step = each(0..=5)
  look_back.go_to(step)
  var at_rest = played(:dish(:momo), "RRTRT".first_bytes(step))
  at_rest.skip_to_end()
  expect look_back.round() == at_rest.round and look_back.frame() == at_rest.frame()
}

test "the shortest way can be stepped to its end, even where it takes all the rope" {
  set_time_limit(120s)
  word = each(Dish.zongzi.word, "TTTTTTTTTT", "R" + "T".repeat(30))
  puzzle = Puzzle.read(word) else panic("that isn't a puzzle")
  var look_back = LookBack.of(played(:special(puzzle), "R")) else panic("there's no look back")
  look_back.switch_to(:shortest)
  for _ in 0..puzzle.par { look_back.forward() }

  expect look_back.step() == puzzle.par and look_back.round().tangle.is_free()
}
