// The night's twelve tangles, from the easiest to the hardest.
import ./puzzle { Puzzle }

// A remark stays on the ticket through every move and after the win, so one that's about the start
// has to say so.
pub table Dish | title: Str    | word: Str      | remark: Str {
  shumai       | "Shumai"      | "TTRTRT"       | "At the very start, this order looks hopeless but takes only one twist."
  jiaozi       | "Jiaozi"      | "T"            | "Twisting always goes the same way, so the best first move of this order is to rotate."
  gyoza        | "Gyoza"       | "RTT"          | "Free lines run left to right. Ones that run top to bottom don't count, and no twist will help them."
  momo         | "Momo"        | "TTRT"         | "When you're stuck, look at the crossings that are nearest to the carts."
  mandu        | "Mandu"       | "TT"           | "From its start, this order gets worse before it gets better."
  har_gow      | "Har gow"     | "TTTRT"        | "Rotating twice in a row never gets you any closer."
  pierogi      | "Pierogi"     | "TTTRTTRT"     | "If you're lost, the hint shows the number behind the knot."
  khinkali     | "Khinkali"    | "TTT"          | "This order started out as only three twists."
  manti        | "Manti"       | "TTRTTRTTTR"   | "Nobody in either line remembers who was first."
  tangyuan     | "Tangyuan"    | "TTTTRTTR"     | "Somebody has been in this line since Tuesday."
  xiaolongbao  | "Xiaolongbao" | "TTTRTTTRTT"   | "Go gently. There's soup inside."
  zongzi       | "Zongzi"      | "TTTRTTTTRTTR" | "The last order of the night comes tied up in string."
}

pub fn Dish.puzzle(self) -> Puzzle { Puzzle.read(@word) else panic("a dish isn't a puzzle") }
pub fn Dish.next(self) -> Dish? { Dish.all.get(Int(self) + 1) }
