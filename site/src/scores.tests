import ./samples { played }

fn score_for(dish: Dish, moves: Str) -> Score {
  played(:dish(dish), moves).score() else panic("the lines aren't free")
}

test "a score is kept for its own order, and only if it's that order's best" {
  var scores = Scores {}
  scores.record(score_for(:momo, "RRRRRRRTT"))
  scores.record(score_for(:gyoza, "R"))
  scores.record(score_for(:momo, "RRRTT"))
  scores.record(score_for(:momo, "RRRRRTT"))
  expect Dish.all.filter_map(dish => scores.best(dish).map(best => (dish, best)))
    == [(Dish.gyoza, 1), (Dish.momo, 5)]
  expect scores.total() == 5 and scores.next_dish() == :shumai
}
