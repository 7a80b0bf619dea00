import ./fraction { Move }
import ./menu { Dish }
import ./reader { Reading, read_picture }
import ./reel { Reel }
import ./samples { paths_of }
import ./solver { shortest_way }

fn curves_after(moves: [Move]) -> Curves { Curves.of(Reel(moves).frame()) }

fn reading_of(curves: Curves) -> Reading { read_picture(paths_of(curves)) }

test "every dish pulls apart once it's solved, and its picture reads as zero on the way" {
  set_time_limit(120s)
  puzzle = each(Dish.all).puzzle()
  frames = pulled(curves_after(puzzle.setup + shortest_way(puzzle.start.fraction)))
    else panic("it snagged")
  for i in 0..frames.size by 10 { expect reading_of(frames[i]).has_fraction(0, 1) }

  expect reading_of(frames[frames.size - 1]).crossings == 0
}

test "ropes that are wound around each other don't pull apart" {
  set_time_limit(120s)
  dish = each(Dish.mandu, Dish.momo, Dish.har_gow, Dish.xiaolongbao)
  expect pulled(curves_after(dish.puzzle().setup)) is none
}
