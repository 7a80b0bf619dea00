test "a score is kept for its own order, and only if it's that order's best" {
  var scores = Scores {}
  scores.record(:momo, 9)
  scores.record(:gyoza, 1)
  scores.record(:momo, 5)
  scores.record(:momo, 7)
  expect Dish.all.filter_map(dish => scores.best(dish).map(best => (dish, best)))
    == [(Dish.gyoza, 1), (Dish.momo, 5)]
  expect scores.total() == 5 and scores.next_dish() == :shumai
}
