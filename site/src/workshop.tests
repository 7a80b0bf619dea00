import test_tabs { css, wait }
import ./helpers { figures, open_workshop, play, says_free, shows }

with test_tabs

test "a tangle of one's own becomes a puzzle with a link" {
  tab = open_workshop()
  expect shows(tab, 0, 0, 1) and not tab.is_visible("Make it a puzzle")
  play(tab, "TTTRTT")
  tab.click("Undo")
  expect tab.is_visible("It would take 6 moves to undo.")
  tab.click("Make it a puzzle")
  expect tab.address() == "/?tangle=TTTRT"
  expect shows(tab, 4, 2, 3) and figures(tab) == ["0", "6", "4"]
}

test "lines that come free can be pulled, and then tangled some more" {
  tab = open_workshop()
  play(tab, "TTRTRTT")
  expect tab.has_text(css(".workshop"), "The lines are free.") and not says_free(tab)
  tab.click("Pull them tight")
  wait(1s)
  play(tab, "T")
  expect shows(tab, 6, 1, 1) and not tab.has_text(css(".workshop"), "free")
}

test "a tangle that couldn't be undone can't be made a puzzle" {
  tab = open_workshop()
  play(tab, "T".repeat(10))
  expect tab.is_visible("Make it a puzzle")
  play(tab, "T")
  expect not tab.is_visible("Make it a puzzle") and tab.has_text(css(".workshop"), "enough rope")
}

test "pressing Tie your own again keeps what's been tied" {
  tab = open_workshop()
  play(tab, "TTRT")
  tab.click("Tie your own")
  expect figures(tab) == ["4", "3"] and shows(tab, 3, 1, 2)
}
