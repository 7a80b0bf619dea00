import test_tabs { css, open_tab, wait }
import ./helpers { play, says_free, shows }

with test_tabs

test "free lines can be pulled straight, and let go again" {
  tab = open_tab("/")
  expect not tab.is_visible("Pull them tight")
  play(tab, "T")
  tab.click("Pull them tight")
  wait(5s)
  expect shows(tab, 0, 0, 1) and tab.is_visible("Every crossing has slid away.")
  expect tab.count(css(".feast .is_earned")) == 3
  tab.click("Put them back")
  wait(3s)
  expect shows(tab, 5, 0, 1) and says_free(tab) and tab.count(css(".feast")) == 0
}

test "the steamer holds only the dumplings that were earned" {
  tab = open_tab("/")
  play(tab, "RRT")
  tab.click("Pull them tight")
  wait(5s)
  expect tab.count(css(".feast .is_earned")) == 2
}

test "undoing in the middle of a pull brings back the moves' own crossings" {
  tab = open_tab("/")
  play(tab, "T")
  tab.click("Pull them tight")
  wait(1s)
  tab.click("Undo")
  wait(5s)
  expect shows(tab, 4, -1, 1) and not says_free(tab)
}

test "the next order doesn't get the last one's pull" {
  tab = open_tab("/")
  play(tab, "T")
  tab.click("Pull them tight")
  wait(1s)
  tab.click("Next order")
  expect shows(tab, 1, 1, 1)
  play(tab, "RT")
  expect shows(tab, 2, 0, 1) and tab.is_visible("Pull them tight")
}

test "a free tangle that jams says so, and keeps its drawing" {
  set_time_limit(120s)

  // A search found this one. Any change to how the ropes settle changes which tangles jam.
  tab = open_tab("/?tangle=RRRTRTRTTTRRTRRRTRRTRRRTRRTTTRRTRRRTRRRTTRTTRTTRTTTTRT")
  play(tab, "T")
  tab.click("Pull them tight")
  wait(1s)
  expect tab.has_text(css(".ropes-now"), "jams") and tab.is_disabled("Pull them tight")
  expect shows(tab, 26, 0, 1) and says_free(tab)
}
