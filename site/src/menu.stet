// The night's twelve tangles, from the easiest to the hardest.
import ./puzzle { Puzzle }

pub table Dish | title: Str    | word: Str      | remark: Str {
  shumai       | "Shumai"      | "TTRTRT"       | "It looks hopeless, but these lines are one twist from free."
  jiaozi       | "Jiaozi"      | "T"            | "Twisting always goes the same way, so to undo a twist you'll have to rotate first."
  gyoza        | "Gyoza"       | "RTT"          | "Free lines run left to right. Ones that run top to bottom don't count, and no twist will help them."
  momo         | "Momo"        | "TTRT"         | "Look at the crossings that are nearest to the carts."
  mandu        | "Mandu"       | "TT"           | "It gets worse before it gets better."
  har_gow      | "Har gow"     | "TTTRT"        | "Rotating twice in a row never gets you any closer."
  pierogi      | "Pierogi"     | "TTTRTTRT"     | "If you're lost, the hint shows the number behind the knot."
  khinkali     | "Khinkali"    | "TTT"          | "It took only three twists to get into this."
  manti        | "Manti"       | "TTRTTRTTTR"   | "Nobody in either line remembers who was first."
  tangyuan     | "Tangyuan"    | "TTTTRTTR"     | "Somebody has been in this line since Tuesday."
  xiaolongbao  | "Xiaolongbao" | "TTTRTTTRTT"   | "Go gently. There's soup inside."
  zongzi       | "Zongzi"      | "TTTRTTTTRTTR" | "The last order of the night comes tied up in string."
}

pub fn Dish.puzzle(self) -> Puzzle { Puzzle.read(@word) else panic("a dish isn't a puzzle") }
pub fn Dish.next(self) -> Dish? { Dish.all.get(Int(self) + 1) }
