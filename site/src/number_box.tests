import test_tabs { BrowserTab, css, open_tab, role, wait }
import ./helpers {
  choose, drawing, figures, is_scrolled_to, moves_on, open_workshop, painted_on, play, shows,
  total_on,
}

with test_tabs

const box = "Tie a number"
const what_to_type = "Type a whole number, a fraction or a decimal, such as 4, −3/5 or 2.25."
const no_rope = "There isn't enough rope. That number needs more than 30 crossings."

fn workshop_with_hint() -> BrowserTab {
  tab = open_workshop()
  tab.set_frame_rate(4)
  tab.click("Hint")
  tab
}

fn tie(tab: BrowserTab, text: Str) {
  tab.type(box, text)
  tab.click("Tie it")
}

fn hints(tab: BrowserTab, fraction: Str) -> Bool {
  tab.is_visible(role(:img, "The fraction is {fraction}"))
}

fn message_on(tab: BrowserTab) -> Text { tab.texts(css(".number-box .notice")).join("") }

fn kept_in(tab: BrowserTab) -> Text? { tab.stored(:local, "dumpling-lines.kept.workshop") }

test "3/5 is tied at rest by ordinary moves, which are kept and can be undone" {
  tab = workshop_with_hint()
  tie(tab, "3/5")
  expect figures(tab) == ["8", "6"] and hints(tab, "3/5") and shows(tab, 6, 3, 5)
  expect tab.is_visible("It would take 7 moves to undo.") and tab.value(box) == ""
  expect kept_in(tab)
    == `{"start":"","moves":["twist","twist","rotate","twist","twist","twist","rotate","twist"]}`

  tied = painted_on(tab)
  tab.reload()
  tab.click("Hint")
  expect figures(tab) == ["8", "6"] and hints(tab, "3/5") and painted_on(tab) == tied
  expect tab.is_visible("It would take 7 moves to undo.")
  tab.click("Undo")
  wait(1.5s)
  expect figures(tab) == ["7", "5"] and hints(tab, "−2/5") and shows(tab, 5, -2, 5)
}

test "a number replaces the moves that were there" {
  tab = workshop_with_hint()
  play(tab, "TTT")
  for text in ["6/4", "1.5"] {
    tie(tab, text)
    expect figures(tab) == ["5", "4"] and hints(tab, "3/2") and shows(tab, 4, 3, 2)
  }

  for _ in 0..5 { tab.click("Undo") }

  wait(2s)
  expect figures(tab) == ["0", "0"] and shows(tab, 0, 0, 1) and tab.is_disabled("Undo")
}

test "Enter ties a negative number, which can be made a puzzle" {
  tab = workshop_with_hint()
  tab.type(box, each(" -3/7 ", "−3/7"))
  tab.press("enter")
  expect figures(tab) == ["10", "7"] and shows(tab, 7, -3, 7) and tab.is_focused(box)
  tab.click("Make it a puzzle")
  expect tab.address() == "/?tangle=TTRTTRTTTR" and figures(tab) == ["0", "9", "7"]
  expect not tab.is_visible(box) and not tab.is_visible("Tie it")
}

test "decimals, 1/0 and 0 can be tied" {
  tab = workshop_with_hint()
  tie(tab, "2.25")
  expect figures(tab) == ["12", "9"] and hints(tab, "9/4") and shows(tab, 9, 9, 4)
  tie(tab, "-0.5")
  expect figures(tab) == ["3", "2"] and hints(tab, "−1/2") and shows(tab, 2, -1, 2)
  tie(tab, "1/0")
  expect figures(tab) == ["1", "0"] and shows(tab, 0, 1, 0)
  expect not tab.screen().contains("lines are free")
  tie(tab, "0")
  expect figures(tab) == ["0", "0"] and tab.is_visible("The lines are free.")
}

test "30 takes all the rope, and a number that needs more changes nothing" {
  set_time_limit(120s)
  tab = workshop_with_hint()
  tie(tab, "30")
  expect figures(tab) == ["30", "30"] and tab.is_disabled("Twist")
  expect not tab.is_visible("Make it a puzzle")

  kept = kept_in(tab)
  for text in ["31", "-30"] {
    tie(tab, text)
    expect message_on(tab) == no_rope and tab.value(box) == text
    expect figures(tab) == ["30", "30"] and hints(tab, "30") and kept_in(tab) == kept
  }

  // A Twist that's refused doesn't change the tangle.
  tab.press("t")
  expect message_on(tab) == no_rope
  tab.reload()
  expect figures(tab) == ["30", "30"] and shows(tab, 30, 30, 1)
}

test "the longest and most crowded recipes are drawn with their numbers" {
  set_time_limit(120s)
  tab = workshop_with_hint()
  (top, bottom, moves) = each((-15, 1, 44), (1, 15, 43), (-1, 30, 31), (-10946, 6765, 41))
  tie(tab, "{top}/{bottom}")
  expect moves_on(tab) == moves and drawing(tab).has_fraction(top, bottom)
}

test "typing sets off no keys, and what isn't a number stays to be corrected" {
  tab = workshop_with_hint()
  if each(false, true) { tab.click("Hint") }
  hint_count = tab.count(css(".hint"))
  tie(tab, "2")
  tab.focus(box)
  for key in "three".chars { tab.press("{key}") }

  expect tab.count(css(".hint")) == hint_count and figures(tab) == ["2", "2"]
  tab.click("Tie it")
  expect message_on(tab) == what_to_type and tab.value(box) == "three"
  for text in ["1/2/3", "1 1/2", "null", "0/0", ""] {
    tab.type(box, text)
    expect message_on(tab) == ""
    tab.click("Tie it")
    expect message_on(tab) == what_to_type and tab.value(box) == text and figures(tab) == ["2", "2"]
  }

  play(tab, "T")
  expect message_on(tab) == "" and shows(tab, 3, 3, 1)
}

test "a second press after a number is tied does nothing, and any other empty box is refused" {
  tab = workshop_with_hint()
  tab.type(box, "3/5")
  for _ in 0..2 { tab.press("enter") }

  expect figures(tab) == ["8", "6"] and message_on(tab) == ""
  tab.type(box, "1.5")
  tab.double_click("Tie it")
  expect figures(tab) == ["5", "4"] and message_on(tab) == ""
  tab.type(box, "x")
  tab.press("backspace")
  expect tab.value(box) == ""
  tab.click("Tie it")
  expect figures(tab) == ["5", "4"] and message_on(tab) == what_to_type
}

type Use = type_number | type_junk | type_and_erase | press | rotate

// Every run of three uses is tried, and each is followed by two more presses.
test "a press shows a message exactly when it's the box's text that was refused" {
  set_time_limit(120s)
  tab = workshop_with_hint()
  uses = [each(Use.all), each(Use.all), each(Use.all), :press, :press]
  var is_number = false, is_tied = false, is_refused = false, moves = 0
  for use in uses {
    match use {
      :type_number | :type_junk | :type_and_erase => {
        tab.type(box, if use == :type_number { "1" } else { "x" })
        if use == :type_and_erase { tab.press("backspace") }
        (is_number, is_tied, is_refused) = (use == :type_number, false, false)
      }
      :press => {
        tab.click("Tie it")
        if is_number and not is_tied { moves = 1 }
        (is_tied, is_refused) = (is_number, not is_number)
      }
      :rotate => {
        tab.click("Rotate")
        (moves, is_refused) = (moves + 1, false)
      }
    }

    expect moves_on(tab) == moves and (message_on(tab) != "") == is_refused
  }
}

test "a message outlasts a film, goes when the tangle changes, and doesn't come back with it" {
  tab = workshop_with_hint()
  tab.click("Twist")
  tie(tab, "31")
  wait(2s)
  expect message_on(tab) == no_rope
  (change, reversal) = each(("Rotate", "Undo"), ("Undo", "Twist"), ("Start over", "Twist"))
  for button in [change, reversal] {
    tab.click(button)
    expect message_on(tab) == "" and tab.value(box) == "31"
  }
}

test "a message outlasts a pull, and a Twist takes it away but leaves the text" {
  tab = workshop_with_hint()
  play(tab, "TRT")
  tie(tab, "31")
  for button in ["Pull them tight", "Put them back"] {
    expect message_on(tab) == no_rope
    tab.click(button)
    wait(5s)
  }

  expect message_on(tab) == no_rope
  play(tab, "T")
  expect message_on(tab) == "" and tab.value(box) == "31"
  expect hints(tab, "1") and figures(tab) == ["4", "3"]
}

test "leaving the workshop keeps its moves, and forgets all that the box knew" {
  tab = workshop_with_hint()
  tie(tab, "3/5")
  choose(tab, 5)
  tab.click("Tie your own")
  tab.click("Tie it")
  expect message_on(tab) == what_to_type and figures(tab) == ["8", "6"]
  tab.type(box, "7")
  choose(tab, 5)
  tab.click("Tie your own")
  expect tab.value(box) == "" and message_on(tab) == "" and figures(tab) == ["8", "6"]
}

test "a number puts away a film or a pull, and a refusal doesn't" {
  tab = workshop_with_hint()
  tab.click("Twist")
  tie(tab, "-0.5")
  expect shows(tab, 2, -1, 2)
  play(tab, "TRTT")
  tab.click("Pull them tight")
  wait(1s)
  tie(tab, "31")
  expect tab.is_visible("Put them back")
  tie(tab, "3/5")
  expect shows(tab, 6, 3, 5) and not tab.is_visible("Put them back")
}

fn all_but_the_workshop(tab: BrowserTab) -> List<(Text, Text?)> {
  keys = tab.stored_keys(:local).filter(key => key != "dumpling-lines.kept.workshop")
  keys.sorted().map(key => (key, tab.stored(:local, key)))
}

test "a number, even 0, leaves what's kept of an order, a special and the scores as it was" {
  tab = open_tab("/?tangle=TTRT")
  tab.set_frame_rate(4)
  play(tab, "R")
  for dish in [1, 8] {
    choose(tab, dish)
    play(tab, "T")
  }

  tab.click("Tie your own")
  before = all_but_the_workshop(tab)
  for text in ["3/5", "0", "31", "three"] {
    tie(tab, text)
    expect all_but_the_workshop(tab) == before and total_on(tab) == "3 of 36 dumplings"
  }

  tab.visit("/?tangle=TTRT")
  expect moves_on(tab) == 1 and shows(tab, 3, -2, 1)
}

test "on a phone, tying 22/7 leaves the orders and the score alone" {
  set_time_limit(120s)
  tab = open_tab("/")
  tab.set_frame_rate(4)
  play(tab, "T")
  choose(tab, 8)
  play(tab, "RT")
  tab.resize(390, 700)
  tab.click("Tie your own")
  tie(tab, "22/7")
  expect figures(tab) == ["22", "16"] and shows(tab, 16, 22, 7)
  expect not tab.overflows_horizontally(css("html"))
  choose(tab, 8)
  tab.click("Hint")
  expect tab.is_visible("Khinkali") and hints(tab, "2/3") and moves_on(tab) == 2
  expect total_on(tab) == "3 of 36 dumplings" and not tab.is_visible(box)
}

test "on a small screen, a refusal comes into sight, and so does a tangle that's been tied" {
  set_time_limit(120s)
  tab = workshop_with_hint()
  (width, height) = each((320, 568), (390, 700), (667, 375))
  tab.resize(width, height)
  tab.paste(box, "9".repeat(200))
  expect tab.attribute(box, "inputmode") is none and tab.attribute(box, "type") is none

  // The message would be below the screen's edge.
  field = tab.bounding_box(box)
  tab.scroll_by(box, 0.0, field.y + field.height - F64(height))
  wait(500ms)
  tab.press("enter")
  wait(500ms)
  expect message_on(tab) == no_rope and is_scrolled_to(tab, role(:alert), height)
  expect is_scrolled_to(tab, box, height) and not tab.overflows_horizontally(css("html"))
  tie(tab, "-3/5")
  wait(500ms)
  expect is_scrolled_to(tab, css(".square"), height)
}
