test "a surprise is of middling difficulty, and its link gives the same puzzle" (seed: Int) {
  puzzle = surprise(seed)
  expect 6 <= puzzle.par <= 14 and Puzzle.read(puzzle.word()) == puzzle
}
