import test_tabs { css, open_tab }
import ./helpers { choose, figures, painted_on, play, says_free, shows, total_on }

with test_tabs

const resume = "Resume the special"

test "an unfinished special can be resumed from the menu, with its link, until it's won" {
  tab = open_tab("/?tangle=TTRTT")
  play(tab, "RT")
  choose(tab, 5)
  tab.reload()
  tab.click(resume)
  expect tab.address() == "/?tangle=TTRTT" and shows(tab, 5, 1, 3)
  expect figures(tab) == ["2", "6", "5"]
  play(tab, "RTTT")
  expect says_free(tab) and figures(tab)[0] == "6"
  expect not tab.is_visible(resume) and total_on(tab) == "0 of 36 dumplings"
}

test "the surprise that's resumed is the last one with a move" {
  tab = open_tab("/")
  expect not tab.is_visible(resume)
  tab.click("Surprise me")
  expect not tab.is_visible(resume)
  play(tab, "R")
  left = (tab.address(), figures(tab), painted_on(tab))
  choose(tab, 5)
  tab.click("Surprise me")
  expect tab.address() != left.0
  tab.click(resume)
  expect (tab.address(), figures(tab), painted_on(tab)) == left and figures(tab)[0] == "1"
  tab.click("Start over")
  expect not tab.is_visible(resume)
}

test "the help says that only one special is kept" {
  tab = open_tab("/")
  tab.click("Help")
  expect tab.has_text(css("dialog"), "Only one special is kept")
}
