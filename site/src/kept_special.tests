import test_tabs { css, open_blank_tab, open_tab }
import ./helpers {
  choose, figures, moves_on, open_workshop, painted_on, plant, play, says_free, shows, total_on,
}

with test_tabs

const resume = "Resume the special"

test "an unfinished special can be resumed from the menu, with its link, until it's won" {
  tab = open_tab("/?tangle=TTRTT")
  play(tab, "RT")
  choose(tab, 5)
  tab.reload()
  tab.click(resume)
  expect tab.address() == "/?tangle=TTRTT" and shows(tab, 5, 1, 3)
  expect figures(tab) == ["2", "6", "5"]
  play(tab, "RTTT")
  expect says_free(tab) and moves_on(tab) == 6
  expect not tab.is_visible(resume) and total_on(tab) == "0 of 36 dumplings"
}

test "the surprise that's resumed is the last one with a move" {
  tab = open_tab("/")
  expect not tab.is_visible(resume)
  tab.click("Surprise me")
  expect not tab.is_visible(resume)
  play(tab, "R")
  left = (tab.address(), figures(tab), painted_on(tab))
  choose(tab, 5)
  tab.click("Surprise me")
  expect tab.address() != left.0
  tab.click(resume)
  expect (tab.address(), figures(tab), painted_on(tab)) == left and moves_on(tab) == 1
  tab.click("Start over")
  expect not tab.is_visible(resume)
}

test "an Undo takes the button away with the last move, and brings it back from a win" {
  tab = open_tab("/?tangle=T")
  play(tab, "RT")
  expect not tab.is_visible(resume)
  tab.click("Undo")
  tab.press_in(resume, "enter")
  expect shows(tab, 1, -1, 1) and figures(tab) == ["1", "2", "1"]

  // The button had the focus, and the keys go on working without it.
  tab.press("u")
  expect not tab.is_visible(resume)
  tab.press("t")
  expect tab.is_visible(resume)
}

test "a home-made puzzle with a full turn in it can be resumed" {
  tab = open_workshop()
  play(tab, "TRRRRT")
  tab.click("Make it a puzzle")
  play(tab, "RT")
  choose(tab, 1)
  tab.click(resume)
  expect tab.address() == "/?tangle=TT" and shows(tab, 3, 1, 2) and moves_on(tab) == 2
}

test "there's no button for moves that would be dropped" {
  tab = open_blank_tab()
  plant(tab, "special", "T", "R")
  tab.visit("/")
  expect tab.is_visible(resume)
  (start, moves) = each(
    ("T", "RT"),
    ("T", "RTT"),
    ("TTT", "T".repeat(28)),
    ("TRT", "T"),
    ("TRRRR", "R"),
    ("soup", "R"),
    ("\"", "R"),
  )
  plant(tab, "special", start, moves)
  expect not tab.is_visible(resume)
  tab.reload()
  expect not tab.is_visible(resume)
}

test "a special can be resumed though the browser stores nothing" {
  tab = open_blank_tab()
  tab.set_storage_full(true)
  tab.visit("/?tangle=TTT")
  play(tab, "RT")
  choose(tab, 1)
  tab.click(resume)
  expect shows(tab, 4, 2, 3) and moves_on(tab) == 2
}

test "the button follows another tab, and opens the moves that were made there" {
  (first, second) = (open_tab(each("/", "/?tangle=TTT")), open_tab("/?tangle=TTT"))
  play(second, "RT")
  first.click(resume)
  expect shows(first, 4, 2, 3) and moves_on(first) == 2
  second.click("Start over")
  expect not first.is_visible(resume)
}

test "resuming the special ends a look back, and leaves that round its moves" {
  tab = open_tab("/?tangle=TTRTT")
  play(tab, "RT")
  choose(tab, 5)
  play(tab, "RTT")
  tab.click("Look back")
  expect tab.is_visible("Back to the game")
  tab.click(resume)
  expect not tab.is_visible("Back to the game") and tab.address() == "/?tangle=TTRTT"
  expect shows(tab, 5, 1, 3) and figures(tab) == ["2", "6", "5"]
  choose(tab, 5)
  expect shows(tab, 4, 3, 2) and figures(tab) == ["3", "5", "4"]
}

test "playing on from a special's start leaves nothing to resume or undo" {
  tab = open_tab("/?tangle=TTT")
  play(tab, "TT")
  tab.click("Look back")
  expect figures(tab) == ["0", "8", "3"] and tab.is_visible(resume)
  tab.click("Play on from here")
  for _ in 0..2 {
    expect shows(tab, 3, 3, 1) and figures(tab) == ["0", "8", "3"]
    expect tab.is_disabled("Undo") and not tab.is_visible(resume)
    tab.reload()
  }
}
