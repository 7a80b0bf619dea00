import test_tabs { BrowserTab, css, open_tab, role }
import ./helpers { choose, figures, play, says_free }

with test_tabs

fn advice(tab: BrowserTab) -> Text {
  tab.click("Which move is best?")
  tab.texts(css(".advice")).join("")
}

test "the fraction is secret until it's asked for" {
  tab = open_tab("/")
  expect tab.count(css(".fraction")) == 0
  tab.click("Hint")
  expect tab.is_visible(role(:img, "The fraction is −1"))
  tab.click("Hint")
  expect tab.count(css(".fraction")) == 0
}

test "the hint shows the fraction, what each move would do, and the latest steps" {
  tab = open_tab("/")
  tab.click("Hint")
  choose(tab, 6)
  expect tab.texts(css(".hint dd")) == ["−1 ÷ (2/3) = −3/2", "2/3 + 1 = 5/3"]
  play(tab, "R")
  expect tab.texts(css(".fraction > span:first-child, .stacked > span")) == ["−", "3", "2"]
  expect tab.texts(css(".trail li:not(.step)")) == ["2/3", "−3/2"]
  play(tab, "TTRT")
  expect tab.texts(css(".trail li:not(.step)")) == ["…", "−3/2", "−1/2", "1/2", "−2", "−1"]
  expect tab.count(css(".step[aria-label=Twist]")) == 3
}

test "the hint divides by zero" {
  tab = open_tab("/")
  tab.click("Hint")
  choose(tab, 3)
  expect tab.texts(css(".stacked > span")) == ["1", "0"]
  expect tab.texts(css(".hint dd")) == ["−1 ÷ (1/0) = 0", "1/0 + 1 = 1/0"]
  expect advice(tab) == "Rotate, since no twist can change 1/0. 1 move to go."
  play(tab, "R")
  expect tab.texts(css(".hint dd")) == ["−1 ÷ 0 = 1/0", "0 + 1 = 1"]
}

test "following the advice frees the lines in the fewest moves" {
  tab = open_tab("/")
  tab.click("Hint")
  choose(tab, 7)
  for left in reverse 1..=7 {
    words = advice(tab)
    expect words.contains(". {left} move")
    play(tab, words.first_bytes(1))
  }

  expect says_free(tab) and figures(tab) == ["7", "7", "11"]
}

test "the advice is to undo once the rope wouldn't last" {
  tab = open_tab("/")
  tab.click("Hint")
  choose(tab, 8)
  play(tab, "TTTTTTT")
  expect advice(tab).ends_with("29 moves to go.")
  play(tab, "T")
  expect advice(tab) == "Undo. The shortest way from here needs more rope than is left."
}
