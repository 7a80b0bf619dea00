import test_tabs { css, open_tab, wait }
import ./helpers {
  choose, corners, drawing, figures, open_workshop, play, says_free, shows, total_on,
}

with test_tabs

test "a link opens its own tangle, which earns nothing on the menu" {
  tab = open_tab("/?tangle=TTRTTRT")
  expect shows(tab, 5, 1, 3) and figures(tab) == ["0", "4", "5"]
  play(tab, "RTTT")
  expect says_free(tab) and total_on(tab) == "0 of 36 dumplings"
}

test "a surprise can be shared, and is forgotten on going back to the menu" {
  tab = open_tab("/")
  tab.click("Surprise me")
  tab.click("Copy the link")
  link = tab.copied() else panic("nothing was copied")
  expect link.starts_with("http")

  friend = open_tab("/?" + (link.cut('?').1 else ""), browser: "friend")
  expect friend.is_visible("Tonight's special") and drawing(friend) == drawing(tab)

  choose(tab, 2)
  tab.reload()
  expect tab.is_visible("Order 2 of 12")
}

test "a link that can't be played says so" {
  tab = open_tab("/?tangle=" + each("", "soup", "TRT", "T".repeat(20)))
  wait(100ms)
  expect tab.is_visible("Order 1 of 12") and tab.has_text(css(".toast"), "isn't a tangle")
}

test "a link with thousands of rotations opens at once" {
  tab = open_tab("/?tangle=TT" + "R".repeat(4001))
  expect shows(tab, 2, -1, 2) and tab.count(css(".toast")) == 0
}

test "a home-made tangle reaches a friend as it was tied, even with a full turn in it" {
  tab = open_workshop()
  play(tab, "TTRRRRRTRRRRT")
  tab.click("Make it a puzzle")
  friend = open_tab(tab.address(), browser: "friend")
  for player in [tab, friend] {
    expect shows(player, 4, 3, 2) and figures(player) == ["0", "6", "4"]
    expect corners(player) == ["wonton", "jiaozi", "bao", "tea"]
  }
}

test "a link that starts with no rope left doesn't tell the player to undo a twist" {
  set_time_limit(120s)
  tab = open_tab("/?tangle=R" + "T".repeat(30))
  expect tab.texts(css(".notice")) == ["The ropes have run out at 30 crossings."]
}
