import test_tabs { BrowserTab, css, open_tab }
import ./helpers { play, says_free, shows }

with test_tabs

fn remark_on(tab: BrowserTab) -> Text { tab.texts(css(".ticket p")).join(" ") }

test "Shumai's card doesn't say that the lines are one twist from free when they aren't" {
  tab = open_tab("/")
  play(tab, "RT")
  expect shows(tab, 5, 2, 1) and not remark_on(tab).contains("one twist from free")
  tab.click("Start over")
  play(tab, "T")
  expect says_free(tab) and not remark_on(tab).contains("one twist from free")
}
