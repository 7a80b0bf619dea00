import test_tabs { open_tab }
import ./helpers { play, shows }

with test_tabs

test "the drawing has the crossings that the moves made" {
  tab = open_tab("/")
  expect shows(tab, 0, 0, 1)
  play(tab, "TTT")
  expect shows(tab, 3, 3, 1)
  play(tab, "RTRT")
  expect shows(tab, 5, -1, 2)
}
