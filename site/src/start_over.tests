import test_tabs { BrowserTab, css, open_blank_tab, open_tab, wait }
import ./helpers {
  choose, figures, moves_on, open_workshop, painted_on, plant, play, shows, total_on,
}

with test_tabs

fn manti_after(moves: Str) -> BrowserTab {
  tab = open_tab("/")
  tab.set_frame_rate(4)
  choose(tab, 9)
  play(tab, moves)
  tab
}

test "a stray second tap on Start over can be undone" {
  set_time_limit(120s)
  tab = open_blank_tab()
  tab.resize(412, 780)
  plant(tab, "manti", "TTRTTRTTTR", "RT")
  tab.visit("/")
  tab.tap("Manti, 0 of 3 dumplings")
  wait(600ms)
  tab.tap("Start over")
  expect figures(tab) == ["0", "9", "7"]
  tab.tap("Undo")
  expect figures(tab) == ["2", "9", "8"]
}

// Every button on the page is tried, so one that's added later is too.
test "no one press costs a round more than a move, once an Undo has put right any wipe" {
  set_time_limit(120s)
  (name, start, way_back) = each(
    ("jiaozi", "T", "Jiaozi, 0 of 3 dumplings"),
    ("special", "T", "Resume the special"),
    ("workshop", "", "Tie your own"),
  )
  tab = open_tab("/")
  tab.set_frame_rate(2)
  plant(tab, name, start, "TTR")
  tab.click(way_back)
  for button in tab.texts(css("button:enabled")) {
    plant(tab, name, start, "TTR")
    tab.reload()
    tab.click(way_back)
    tab.click(css("button", text: button))
    if moves_on(tab) == 0 { tab.press("u") }
    tab.reload()
    tab.click(way_back)
    expect moves_on(tab) is 2 | 3 | 4
  }
}

test "one Undo brings back all that Start over wiped, at rest and kept, and the next takes one" {
  tab = manti_after("RT")
  left = painted_on(tab)
  tab.click("Start over")
  expect shows(tab, 7, -3, 7) and figures(tab) == ["0", "9", "7"] and tab.is_disabled("Start over")
  tab.click("Undo")
  expect shows(tab, 8, 10, 3) and figures(tab) == ["2", "9", "8"] and painted_on(tab) == left
  if each(false, true) { tab.reload() }
  expect shows(tab, 8, 10, 3) and figures(tab) == ["2", "9", "8"]
  tab.click("Undo")
  wait(1.5s)
  expect shows(tab, 7, 7, 3) and figures(tab) == ["1", "9", "7"]
}

test "the chance ends with a move, and with a reload" {
  tab = manti_after("RT")
  for button in ["Start over", "Twist", "Undo"] { tab.click(button) }

  expect moves_on(tab) == 0 and tab.is_disabled("Undo")
  play(tab, "RT")
  tab.click("Start over")
  tab.reload()
  expect figures(tab) == ["0", "9", "7"] and tab.is_disabled("Undo")
}

test "the chance ends on leaving the round or tying a number, and with nothing else" {
  tab = open_tab("/")
  tab.set_frame_rate(4)
  tab.click("Tie your own")
  play(tab, "TT")
  tab.click("Start over")
  tab.type("Tie a number", "31")
  for button in ["Tie it", "Hint", "Tie your own", "Help", "Back to the market"] {
    tab.click(button)
  }

  tab.click("Undo")
  expect figures(tab) == ["2", "2"]
  tab.click("Start over")
  tab.type("Tie a number", "0")
  tab.click(each("Tie it", "Mandu, 0 of 3 dumplings", "Surprise me"))
  expect tab.is_disabled("Undo")
  tab.click("Tie your own")
  expect figures(tab) == ["0", "0"] and tab.is_disabled("Undo")
}

test "the workshop comes back even from zero, at rest and without its pull" {
  tab = open_workshop()
  for button in ["Twist", "Rotate", "Twist"] { tab.click(button) }

  if each(false, true) {
    wait(3s)
    tab.click("Pull them tight")
    wait(5s)
  }

  tab.click("Start over")
  tab.press("u")
  expect shows(tab, 2, 0, 1) and figures(tab) == ["3", "2"] and tab.is_enabled("Pull them tight")
}

test "the moves that come back count toward the score, and earn none by coming back" {
  tab = open_tab("/")
  play(tab, "RR")
  for button in ["Start over", "Undo", "Start over", "Undo"] { tab.click(button) }

  expect total_on(tab) == "0 of 36 dumplings"
  play(tab, "T")
  expect tab.is_visible("It took 3 moves, but can be done in 1.")
  expect total_on(tab) == "2 of 36 dumplings"
}

test "undoing Start over in one special doesn't wipe the one that has replaced it" {
  (first, second) = (open_tab("/?tangle=TTT"), open_tab("/?tangle=TT"))
  play(first, "RT")
  first.click("Start over")
  play(second, "R")
  first.click("Undo")
  second.reload()
  expect moves_on(first) == 2 and moves_on(second) == 1
}

test "starting a finished puzzle over can't be undone, even while the win is being shown" {
  tab = open_tab("/")
  tab.click("Twist")
  wait(each(0s, 2s))
  tab.click("Start over")
  expect tab.is_disabled("Undo")
  tab.press("u")
  expect moves_on(tab) == 0 and total_on(tab) == "3 of 36 dumplings"
}

test "undoing Start over in a special brings back its move, and the menu's button" {
  tab = open_tab("/")
  tab.click("Surprise me")
  play(tab, "R")
  tab.click("Start over")
  expect not tab.is_visible("Resume the special")
  tab.click("Undo")
  expect moves_on(tab) == 1 and tab.is_visible("Resume the special")
}
