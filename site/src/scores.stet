// The best score for each order on the menu, and the dumplings that it has earned.
import json { Json }
import ./menu { Dish }
import ./play { Score }

// This is the fewest moves that each dish has been freed in, by the dish's name.
pub data Scores { fewest_moves: Map<Text, Int> = Map() }
Scores is Json

pub fn Scores.best(self, dish: Dish) -> Int? { @fewest_moves.get(dish.name) }

pub fn Scores.record(edit self, score: Score) {
  spec dish = score.dish
  spec moves = score.moves
  claim @best(dish) == min(moves, (old self).best(dish) else moves)

  // No score is ever lost or made worse.
  claim every name, best in old @fewest_moves { (@fewest_moves.get(name) else best + 1) <= best }

  // No other order's score is improved or invented, even one that this menu doesn't have.
  claim every other: Dish { other == dish or @best(other) == (old self).best(other) }
  claim every name, best in @fewest_moves {
    name == dish.name or (old @fewest_moves).get(name) == best
  }

  @fewest_moves[score.dish.name] = min(score.moves, @best(score.dish) else score.moves)
}

pub fn Scores.dumplings(self, dish: Dish) -> Int {
  @best(dish).map(moves => dish.puzzle().dumplings_for(moves)) else 0
}

pub fn Scores.total(self) -> Int { Dish.all.sum(dish => @dumplings(dish)) }

// A visit starts with the first dish that hasn't been freed yet.
pub fn Scores.next_dish(self) -> Dish {
  Dish.all.first_where(dish => @best(dish) is none) else :shumai
}
