import test_tabs { css, open_tab, wait }
import ./helpers { choose, drawing, figures, moves_on, play, says_free, shows, total_on }

with test_tabs

test "each order on the menu draws its own tangle" {
  set_time_limit(120s)
  tab = open_tab("/")

  // These are the crossings, the fraction and the fewest moves, as worked out by hand.
  orders = [
    (4, -1, 1, 1), (1, 1, 1, 2), (2, 1, 0, 1), (3, 1, 2, 3), (2, 2, 1, 5), (4, 2, 3, 6),
    (6, 2, 5, 7), (3, 3, 1, 8), (7, -3, 7, 9), (6, -4, 7, 11), (8, 13, 8, 13), (9, -11, 19, 15),
  ]
  for i, (crossings, top, bottom, par) in orders {
    choose(tab, i + 1)
    expect shows(tab, crossings, top, bottom) and figures(tab) == ["0", "{par}", "{crossings}"]
    expect tab.is_visible("Order {i + 1} of 12")
  }
}

test "the best score is kept, and a visit starts at the first order that's left" {
  tab = open_tab("/")
  expect total_on(tab) == "0 of 36 dumplings"
  play(tab, "RRRRRRT")
  expect tab.is_visible("Shumai, 1 of 3 dumplings")
  for moves in ["T", "RRT"] {
    tab.click("Start over")
    play(tab, moves)
  }

  choose(tab, 3)
  play(tab, "TR")
  tab.reload()
  expect tab.is_visible("Shumai, 3 of 3 dumplings") and tab.is_visible("Gyoza, 2 of 3 dumplings")
  expect total_on(tab) == "5 of 36 dumplings" and tab.is_visible("Order 2 of 12")
}

test "a win that's still being shown counts for its own order, and not for the next one chosen" {
  tab = open_tab("/")
  tab.click("Twist")
  choose(tab, 2)
  wait(2s)
  expect not says_free(tab) and shows(tab, 1, 1, 1)
  expect tab.is_visible("Shumai, 3 of 3 dumplings") and tab.is_visible("Jiaozi, 0 of 3 dumplings")
}

test "two tabs keep each other's scores" {
  (first, second) = (open_tab("/"), open_tab("/"))
  choose(second, 3)
  first.click("Twist")
  second.click("Rotate")
  wait(2s)
  for tab in [first, second] { expect total_on(tab) == "6 of 36 dumplings" }
}

test "scores that can't be read don't stop the game" {
  tab = open_tab("/")
  tab.store(:local, "dumpling-lines.scores", "soup")
  tab.reload()
  play(tab, "T")
  expect total_on(tab) == "3 of 36 dumplings"
}

test "no button that's lit, or that only shows something, costs the player their moves" {
  tab = open_tab("/")
  tab.set_frame_rate(4)
  tab.click(each(css(".board li:nth-child(5) button"), "Tie your own", "Surprise me"))
  play(tab, "TTR")
  before = (figures(tab), drawing(tab), tab.address())
  lit = css(".board [aria-pressed=true]")
  for button in [
    lit,
    "Hint",
    "Which move is best?",
    "Copy the link",
    "Help",
    "Back to the market",
  ] {
    if tab.is_visible(button) { tab.click(button) }
    expect (figures(tab), drawing(tab), tab.address()) == before
  }
}

test "an order that's finished can be played again by choosing it" {
  tab = open_tab("/")
  play(tab, "T")
  choose(tab, 1)
  expect not says_free(tab) and figures(tab) == ["0", "1", "4"]
}

test "Next order opens that order with the moves that are kept for it" {
  tab = open_tab("/")
  choose(tab, 2)
  play(tab, "R")
  choose(tab, 1)
  play(tab, "T")
  tab.click("Next order")
  expect tab.is_visible("Jiaozi") and shows(tab, 1, -1, 1) and figures(tab) == ["1", "2", "1"]
  play(tab, "T")
  expect tab.is_visible("It took 2 moves, and can't be done in fewer.")
  expect total_on(tab) == "6 of 36 dumplings"
}

test "after the last order, the verdict offers a surprise" {
  tab = open_tab("/")
  tab.set_frame_rate(4)
  choose(tab, 12)
  play(tab, "TRTTTRTTRTTTRTT")
  expect says_free(tab) and figures(tab) == ["15", "15", "20"] and not tab.is_visible("Next order")
  tab.click("Try a surprise")
  expect tab.is_visible("Tonight's special") and moves_on(tab) == 0
  expect tab.address().starts_with("/?tangle=T") and total_on(tab) == "3 of 36 dumplings"
  expect not tab.is_visible("Resume the special")
}

test "once every order has been won, a visit starts at the first again" {
  set_time_limit(120s)
  tab = open_tab("/")
  tab.set_frame_rate(4)
  shortest_ways = [
    "T", "RT", "R", "RTT", "RTRTT", "RTTRTT", "RTTTRTT", "RTRTTRTT", "TRTTRTTTT", "TRTTTRTTRTT",
    "RTRTTTRTTTRTT", "TRTTTRTTRTTTRTT",
  ]
  for i, way in shortest_ways {
    choose(tab, i + 1)
    play(tab, way)
  }

  tab.reload()
  expect tab.is_visible("Shumai") and shows(tab, 4, -1, 1) and figures(tab) == ["0", "1", "4"]
  expect total_on(tab) == "36 of 36 dumplings"
}
