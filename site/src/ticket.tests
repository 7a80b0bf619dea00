import test_tabs { BrowserTab, css, open_tab }
import ./helpers { choose, play, says_free }
import ./menu { Dish }

with test_tabs

fn remark_on(tab: BrowserTab) -> Text { tab.texts(css(".ticket p")).join(" ") }

test "a ticket shows its order's remark throughout, and the move buttons stay where they are" {
  set_time_limit(120s)
  tab = open_tab("/")
  tab.set_reduced_motion(true)
  tab.resize(each(320, 1366), 1200)
  for dish in Dish.all {
    choose(tab, Int(dish) + 1)
    place = tab.bounding_box(css(".moves"))

    // Shumai is the only order that a twist would free.
    for key in [if dish == :shumai { "r" } else { "t" }, "t", "u", "u"] {
      tab.press(key)
      expect remark_on(tab) == dish.remark and tab.bounding_box(css(".moves")) == place
    }
  }

  choose(tab, 1)
  play(tab, "T")
  expect says_free(tab) and remark_on(tab) == Dish.shumai.remark
}
