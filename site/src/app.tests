import test_tabs { open_tab }
import ./helpers { corners, play, shows }

with test_tabs

test "the drawing has the crossings that the moves made" {
  tab = open_tab("/")
  expect shows(tab, 0, 0, 1)
  play(tab, "TTT")
  expect shows(tab, 3, 3, 1)
  play(tab, "RTRT")
  expect shows(tab, 5, -1, 2)
}

test "a twist swaps the carts on the right, and a rotation sends them all clockwise" {
  tab = open_tab("/")
  expect corners(tab) == ["jiaozi", "bao", "tea", "wonton"]
  play(tab, "T")
  expect corners(tab) == ["jiaozi", "tea", "bao", "wonton"]
  play(tab, "R")
  expect corners(tab) == ["wonton", "jiaozi", "tea", "bao"]
}
