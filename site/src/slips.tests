import ./letters { moves_for }
import ./menu { Dish }

fn listed(dish: Dish, letters: Str) -> List<Entry> { list_moves(dish.puzzle(), moves_for(letters)) }

fn costs(dish: Dish, letters: Str) -> List<Int> { listed(dish, letters).map(entry => entry.cost) }

test "each move is listed with the fraction that it led to" {
  expect listed(:mandu, "RTTRTRTTT").map(entry => entry.fraction.label()).join(" ")
    == "−1/2 1/2 3/2 −2/3 1/3 −3 −2 −1 0"
}

test costs {
  :mandu, "RTTRTRTTT" => [0, 0, 4, 0, 0, 0, 0, 0, 0]
  :momo, "RRTRTRTTT"  => [0, 2, 4, 0, 0, 0, 0, 0, 0]
  :gyoza, "TTR"       => [1, 1, 0]
  :zongzi, "TTTTT"    => [0, 4, 4, 4, 4]
  :khinkali, "RRR"    => [0, 2, 0]
  :shumai, ""         => []
}

// Tries every way in order of length, and knows nothing of the solver's method.
fn fewest_by_search(start: Fraction) -> Int {
  var reached = Set.of([start]), count = 0
  while not reached.has(Fraction.zero()) {
    var next = Set<Fraction>()
    for fraction in reached {
      for move in Move.all { _ = next.add(fraction.after(move)) }
    }

    reached = next
    count += 1
  }

  count
}

test "a move costs what a search says that it adds to the shortest finish" (moves: [Move; 4]) {
  puzzle = each(Dish.shumai, Dish.gyoza, Dish.momo).puzzle()
  entries = list_moves(puzzle, moves)
  var left = puzzle.par
  for entry in entries {
    now = fewest_by_search(entry.fraction)
    expect entry.cost == 1 + now - left and entry.is_slip() == (now != left - 1)
    left = now
  }

  expect total_cost(entries) == moves.size + left - puzzle.par
}
