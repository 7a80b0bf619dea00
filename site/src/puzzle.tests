import ./menu { Dish }

expect Dish.all.map(dish => dish.puzzle().par) == [1, 2, 1, 3, 5, 6, 7, 8, 9, 11, 13, 15]

test "lines that are already free aren't a puzzle" {
  expect Puzzle.read(each("", "RR", "TRT", "TTRTRTT")) is none
}

test "nor is anything but the two letters" {
  expect Puzzle.read(each("t", "T R", "TX", "饺")) is none
}

test "nor is a tangle that there isn't the rope to undo" {
  // Ten twists take 19 more to undo, and eleven take 21.
  expect Puzzle.read("T".repeat(10))?.par == 29
  expect Puzzle.read("T".repeat(each(11, 31, 500))) is none
}

test "a tangle that takes the very last of the rope is a puzzle" {
  // A twist of 1/0 uses up a crossing, and leaves the fraction alone.
  expect Puzzle.read("RTR" + "T".repeat(10))?.par == 29
  expect Puzzle.read("RTTR" + "T".repeat(10)) is none
}

test "par earns three dumplings, and up to four more moves earn two" {
  puzzle = Dish.mandu.puzzle()
  expect [5, 6, 9, 10, 99].map(moves => puzzle.dumplings_for(moves)) == [3, 2, 2, 1, 1]
}
