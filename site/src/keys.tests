import random
import test_tabs { BrowserTab, css, open_tab, role, wait }
import ./helpers { figures, open_workshop, says_free, shows }

with test_tabs

test "the game can be played from the keyboard" {
  tab = open_tab("/")
  for key in ["r", "t", "t", "u", "h"] { tab.press(key) }

  wait(1.5s)
  expect shows(tab, 5, 2, 1) and tab.is_visible(role(:img, "The fraction is 2"))
}

test "a held key makes one move, and keys make none once the lines are free" {
  tab = open_tab("/?tangle=T")
  tab.key_down("r")
  tab.key_repeat("r")
  tab.key_up("r")
  for key in ["t", "t", "r"] { tab.press(key) }

  wait(1.5s)
  expect says_free(tab) and figures(tab) == ["2", "2", "2"] and tab.is_focused("Pull them tight")
}

test "keys make no moves behind the help" {
  tab = open_tab("/")
  tab.click("Help")
  tab.press("t")
  expect tab.is_visible(role(:dialog, "How it works"))
  tab.click("Back to the market")
  expect figures(tab) == ["0", "1", "4"] and tab.count(css("dialog")) == 0
}

test "someone tying a tangle keeps their place when the lines happen to come free" {
  tab = open_workshop()
  for button in ["Twist", "Rotate", "Twist"] { tab.press_in(button, "enter") }

  wait(1.5s)
  expect tab.is_visible("Pull them tight")
  tab.press("enter")
  expect figures(tab) == ["4", "3"]
}

test "the focus stays on the button that was pressed, for as long as that can be pressed" {
  set_time_limit(120s)
  tab = open_tab("/")
  tab.set_frame_rate(4)
  tab.click(each("Tie your own", "Jiaozi, 0 of 3 dumplings"))
  var rng = random.new(each(0..6))
  names = ["Twist", "Twist", "Rotate", "Rotate", "Undo", "Hint"]
  for _ in 0..10 {
    button = role(:button, names[rng.below(names.size)])
    if not can_press(tab, button) { continue }
    tab.press_in(button, "enter")
    wait(2s)
    expect not can_press(tab, button) or tab.is_focused(button)
  }
}

fn can_press(tab: BrowserTab, button: Str) -> Bool {
  tab.is_visible(button) and tab.is_enabled(button)
}
