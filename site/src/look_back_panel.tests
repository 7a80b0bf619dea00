import test_tabs { BrowserTab, css, open_blank_tab, open_tab, role, wait }
import ./helpers {
  choose, figures, is_all_on_screen, moves_on, painted_on, plant, play, says_free, shows, total_on,
}

with test_tabs

fn comment(tab: BrowserTab) -> Text { tab.texts(css(".comment")).join("") }
fn summary(tab: BrowserTab) -> Text { tab.texts(css(".summary")).join("") }
fn is_looking_back(tab: BrowserTab) -> Bool { tab.is_visible("Back to the game") }
fn row(number: Int) -> Text { css("#listing .count", text: "{number}.") }

fn slips(tab: BrowserTab) -> List<Text> {
  costs = tab.texts(css("#listing .cost"))
  numbers = tab.texts(css("#listing .is_slip .count"))
  List.filled_by(costs.size, i => "{numbers[i]} {costs[i]}")
}

fn step(tab: BrowserTab, button: Str) {
  tab.click(button)
  wait(1.5s)
}

fn look_back_after(dish: Int, moves: Str) -> BrowserTab {
  tab = open_tab("/")
  tab.set_frame_rate(10)
  choose(tab, dish)
  play(tab, moves)
  tab.click("Look back")
  tab
}

test "a look back lists the moves, opens just before the slip, and steps from there" {
  tab = look_back_after(5, "RTTRTRTTT")
  expect tab.texts(css("#listing b")).join(" ") == "−1/2 1/2 3/2 −2/3 1/3 −3 −2 −1 0"
  expect slips(tab) == ["3. Slip, costs 4"]
    and summary(tab) == "You made 1 slip, which cost 4 moves."
  expect shows(tab, 3, 1, 2) and figures(tab) == ["2", "5", "3"]
  expect comment(tab)
    == "After move 2, the fraction is 1/2. Move 3 was a slip. Rotate was better, since adding 1 takes a positive number away from zero."

  // The twist's film starts from the crossings as they were.
  tab.click("Forward")
  expect shows(tab, 3, 1, 2)
  wait(1.5s)
  expect shows(tab, 4, 3, 2) and figures(tab) == ["3", "5", "4"]
  expect comment(tab) == "After move 3, the fraction is 3/2. Next is Rotate, the best move here."
  tab.click(row(6))
  expect shows(tab, 5, -3, 1) and figures(tab) == ["6", "5", "5"]
  expect tab.texts(css("#listing [aria-current=step] .count")) == ["6."]
  step(tab, "Back")
  expect shows(tab, 5, 1, 3) and figures(tab) == ["5", "5", "5"]
}

test "the shortest way can be watched to its end, and earns nothing" {
  tab = look_back_after(5, "RTTRTRTTT")
  tab.click(row(6))
  tab.click("Shortest way")
  expect shows(tab, 3, 1, 2) and figures(tab) == ["2", "5", "3"] and slips(tab) == []
  expect tab.texts(css("#listing .made")) == ["Rotate", "Twist", "Rotate", "Twist", "Twist"]
  for (crossings, top) in [(3, -2), (4, -1), (5, 0), (5, 0)] {
    step(tab, "Forward")
    expect shows(tab, crossings, top, 1)
  }

  expect figures(tab) == ["5", "5", "5"] and total_on(tab) == "2 of 36 dumplings"
  expect comment(tab) == "After move 5, the fraction is 0, so the lines are free."
  expect not says_free(tab) and not tab.is_visible("Pull them tight")
  expect tab.count(css(".is_happy")) == 0 and not tab.is_visible("Play on from here")

  tab.click("Back to the game")
  expect tab.is_visible("It took 9 moves, but can be done in 5.") and shows(tab, 8, 0, 1)
  expect tab.count(css(".is_happy")) > 0 and total_on(tab) == "2 of 36 dumplings"
}

test "playing on takes back the later moves, and keeps the score until it's beaten" {
  tab = look_back_after(5, "RTTRTRTTT")
  tab.click("Play on from here")
  for _ in 0..2 {
    expect not is_looking_back(tab) and shows(tab, 3, 1, 2) and figures(tab) == ["2", "5", "3"]
    expect total_on(tab) == "2 of 36 dumplings"
    tab.reload()
  }

  play(tab, "RTT")
  expect says_free(tab) and total_on(tab) == "3 of 36 dumplings"
  tab.click("Look back")
  expect summary(tab) == "You made no slips." and shows(tab, 2, 2, 1)
  expect figures(tab) == ["0", "5", "2"]
}

test "playing on is offered on your own moves alone, at every step but the last" {
  tab = look_back_after(5, "RTR")
  for count in 0..=3 {
    expect tab.is_visible("Play on from here") == (count < 3)
    tab.click("Shortest way")
    expect not tab.is_visible("Play on from here")
    tab.click("Your moves")
    tab.press("right")
  }
}

test "playing on in one special doesn't wipe the one that has replaced it" {
  (first, second) = (open_tab("/?tangle=TTT"), open_tab("/?tangle=TT"))
  play(first, "RR")
  play(second, "RTR")
  first.click("Look back")
  first.click("Play on from here")
  second.reload()
  expect moves_on(first) == 1 and moves_on(second) == 3
}

test "the keys still play after playing on from the start, in the middle of a step" {
  tab = look_back_after(2, "RT")
  for key in ["right", "left"] { tab.press(key) }

  tab.press_in("Play on from here", "enter")
  expect shows(tab, 1, 1, 1) and not tab.is_visible("Look back")
  tab.press("r")
  expect figures(tab) == ["1", "2", "1"]
}

test "several slips are added up, and the look back opens before the first" {
  tab = look_back_after(4, "RRTRTRTTT")
  expect slips(tab) == ["2. Slip, costs 2", "3. Slip, costs 4"]
  expect summary(tab) == "You made 2 slips, which cost 6 moves in all."
  expect shows(tab, 3, -2, 1) and figures(tab) == ["1", "3", "3"]
  expect comment(tab)
    .ends_with("Twist was better, since adding 1 takes a negative number up toward zero.")

  choose(tab, 3)
  play(tab, "TTR")
  tab.click("Look back")
  expect slips(tab) == ["1. Slip, costs 1", "2. Slip, costs 1"]
  expect shows(tab, 2, 1, 0) and figures(tab) == ["0", "1", "2"]
  expect comment(tab)
    == "At the start, the fraction is 1/0. Move 1 was a slip. Rotate was better, since no twist can change 1/0."
}

test "nothing is played during a look back, and a reload finds the round as it was" {
  tab = open_tab("/")
  tab.set_frame_rate(10)
  choose(tab, 8)
  tab.press("l")
  expect not tab.is_visible("Look back") and not is_looking_back(tab)
  play(tab, "RT")
  tab.click("Look back")
  step(tab, "Forward")
  before = (figures(tab), painted_on(tab))
  for key in ["t", "r", "u"] { tab.press(key) }
  for cart in ["jiaozi", "bao", "wonton", "tea"] { tab.click(css(".cart.{cart}")) }

  wait(1.5s)
  expect (figures(tab), painted_on(tab)) == before
  expect tab.is_disabled("Undo") and tab.is_disabled("Start over")

  tab.click("Shortest way")
  for _ in 0..7 { step(tab, "Forward") }

  expect shows(tab, 8, 0, 1) and figures(tab) == ["8", "8", "8"]
  tab.reload()
  expect tab.is_visible("Khinkali") and tab.is_enabled("Twist") and not is_looking_back(tab)
  expect shows(tab, 4, 2, 3) and figures(tab) == ["2", "8", "4"]
  expect total_on(tab) == "0 of 36 dumplings"
}

test "a special can be looked back over, and the workshop can't" {
  tab = open_tab("/?tangle=TTT")
  play(tab, "RRR")
  tab.click("Look back")
  expect slips(tab) == ["2. Slip, costs 2"] and shows(tab, 3, -1, 3)
  expect tab.address() == "/?tangle=TTT"
  tab.click("Tie your own")
  for key in ["t", "l"] { tab.press(key) }

  expect figures(tab) == ["1", "1"] and not is_looking_back(tab) and not tab.is_visible("Look back")
  tab.visit("/?tangle=TTT")
  expect figures(tab) == ["3", "8", "3"]
}

test "the hint describes the step that's shown, and a move that was undone isn't listed" {
  tab = open_tab("/")
  choose(tab, 5)
  for key in ["t", "u", "r", "t", "r", "l", "h", "right"] { tab.press(key) }

  expect summary(tab) == "You made no slips." and tab.count(css("#listing button")) == 3
  expect tab.is_visible(role(:img, "The fraction is −1/2"))
  expect tab.texts(css(".trail li:not(.step)")) == ["2", "−1/2"]
}

test "a look back opens at rest and goes back at rest, with any pull put away" {
  tab = open_tab("/")
  tab.click("Twist")
  if each(false, true) {
    wait(1.5s)
    tab.click("Pull them tight")
    wait(5s)
  }

  tab.press("l")
  expect shows(tab, 4, -1, 1) and tab.count(css(".feast")) == 0
  tab.press("right")
  tab.press(each("l", "escape"))
  expect says_free(tab) and shows(tab, 5, 0, 1) and tab.is_focused("Pull them tight")
}

test "choosing the order that's looked back over goes by its round, and not by the step" {
  tab = look_back_after(2, "R")
  tab.click("Shortest way")
  tab.click(row(2))
  choose(tab, 2)
  expect not is_looking_back(tab) and figures(tab) == ["1", "2", "1"]
  play(tab, "T")
  tab.click("Look back")
  choose(tab, 2)
  expect not is_looking_back(tab) and not says_free(tab) and figures(tab) == ["0", "2", "1"]
}

test "a look back can be done by keyboard, and never loses the focus" {
  tab = open_tab("/")
  play(tab, "RR")
  tab.press_in("Look back", "enter")
  for _ in 0..3 {
    expect tab.is_focused("Forward")
    tab.press("enter")
  }

  expect comment(tab) == "After move 2, the fraction is −1. That's as far as you've gone."
  tab.press_in("Shortest way", "enter")
  tab.press("right")
  expect figures(tab) == ["1", "1", "5"] and tab.is_focused("Shortest way")
  tab.press_in("Your moves", "enter")
  tab.press_in(css("#listing button:not(.is_slip)"), "enter")
  tab.press("left")
  expect figures(tab) == ["1", "1", "4"]
  tab.press_in("Back to the game", "enter")
  expect figures(tab) == ["2", "1", "4"] and tab.is_focused("Look back")
}

fn warns(tab: BrowserTab) -> Bool {
  tab.is_visible(
    "This round can't be won with the rope that's left. Use Undo, or Look back to see why."
  )
}

test "a round that can't be won says so until it can, and its look back says since when" {
  tab = open_tab("/")
  tab.set_frame_rate(10)
  choose(tab, 12)
  play(tab, "TTTT")
  expect shows(tab, 13, 65, 19) and not warns(tab)
  tab.click("Twist")
  expect warns(tab) and tab.is_enabled("Twist") and tab.is_enabled("Rotate")
  tab.reload()
  expect shows(tab, 14, 84, 19) and warns(tab)
  choose(tab, 1)
  expect not warns(tab)
  choose(tab, 12)
  expect warns(tab)

  tab.click("Look back")
  expect slips(tab) == List.filled_by(4, i => "{i + 2}. Slip, costs 4")
  expect summary(tab)
    == "You made 4 slips, which cost 16 moves in all. From your move 5 on, the round can't be won with the rope that's left."
  expect shows(tab, 10, 8, 19) and not warns(tab)
  tab.click("Back to the game")
  expect warns(tab)
  tab.click("Undo")
  expect not warns(tab)

  play(tab, "TRT")
  tab.click("Look back")
  expect summary(tab).contains("From your move 5 on")
}

test "Start over takes away the warning and Look back, and an Undo brings both back" {
  tab = open_tab("/")
  tab.set_frame_rate(4)
  choose(tab, 12)
  play(tab, "TTTTT")
  expect warns(tab) and tab.is_visible("Look back")
  tab.click("Start over")
  expect not warns(tab) and not tab.is_visible("Look back")
  tab.click("Undo")
  expect warns(tab) and shows(tab, 14, 84, 19) and figures(tab) == ["5", "15", "14"]
  tab.click("Look back")
  expect summary(tab)
    == "You made 4 slips, which cost 16 moves in all. From your move 5 on, the round can't be won with the rope that's left."
}

test "a special can be lost too, but the workshop has nothing to win" {
  tab = open_tab("/?tangle=" + "T".repeat(10))
  tab.click("Twist")
  expect warns(tab)
  tab.click("Tie your own")
  for _ in 0..11 { tab.click("Twist") }

  expect tab.has_text(css(".workshop"), "isn't enough rope") and not warns(tab)
}

test "on a phone, the square, Back and Forward stay in sight and in place, however long the list" {
  set_time_limit(120s)
  (width, height) = each((390, 700), (320, 568), (667, 375))
  tab = open_blank_tab()
  tab.resize(width, height)
  tab.set_reduced_motion(true)
  plant(tab, "shumai", "TTRTRT", "R".repeat(200))
  tab.visit("/")
  play(tab, "T")
  expect tab.is_visible("It took 201 moves, but can be done in 1.")
  tab.click("Look back")
  expect slips(tab) == List.filled_by(100, i => "{2 * i + 1}. Slip, costs 2")
  expect summary(tab) == "You made 100 slips, which cost 200 moves in all."

  place = tab.bounding_box(css(".stepper"))
  for (target, moves) in [
    ("Your moves", 0), (row(100), 100), ("Hint", 100), ("Forward", 101), (row(201), 201),
    ("Back", 200),
  ] {
    tab.click(target)
    expect moves_on(tab) == moves and tab.bounding_box(css(".stepper")) == place
    expect [css(".square"), "Back", "Forward"].all(
      part => is_all_on_screen(tab, part, width, height)
    )
    expect not tab.bounding_box(css(".square")).overlaps(place)
    expect not tab.overflows_horizontally(css("html"))
  }

  tab.click("Back to the game")
  expect tab.bounding_box(css(".square")).y > -1.0
}

test "on a wide screen, the list follows the step, and Back and Forward don't shift" {
  set_time_limit(120s)
  tab = open_blank_tab()
  tab.resize(1366, each(600, 1080))
  tab.set_reduced_motion(true)
  plant(tab, "shumai", "TTRTRT", "R".repeat(12))
  tab.visit("/")
  for key in ["h", "l"] { tab.press(key) }

  tab.scroll_by("Forward", 0.0, 2000.0)
  wait(1s)
  (place, list) = (tab.bounding_box(css(".stepper")), tab.bounding_box(css("#listing")))
  for number in 1..=12 {
    tab.press("right")
    expect tab.bounding_box(css(".stepper")) == place
      and tab.bounding_box(row(number)).overlaps(list)
  }

  tab.scroll_by(css(".hint"), 0.0, 2000.0)
  wait(1s)
  lowest = tab.bounding_box(css(".stepper"))
  for _ in 0..12 { tab.press("left") }

  expect tab.bounding_box(css(".stepper")) == lowest
}

test "the warning is in sight with the move buttons, and neither covers nor shifts them" {
  set_time_limit(120s)
  (width, height) = each((320, 568), (390, 700), (667, 375), (1366, 700))
  tab = open_blank_tab()
  tab.resize(width, height)
  tab.set_reduced_motion(true)
  tab.visit("/")
  choose(tab, 12)
  play(tab, "TTTT")
  place = tab.bounding_box(css(".moves"))
  tab.click("Twist")
  expect tab.bounding_box(css(".moves")) == place
    and is_all_on_screen(tab, css(".lost p"), width, height)
  expect not tab.bounding_box(css(".lost p")).overlaps(place)
}

test "closing the help doesn't end a look back" {
  tab = look_back_after(1, "R")
  tab.click("Help")
  expect tab.is_visible(role(:dialog, "How it works"))
  tab.press("escape")
  expect tab.count(css("dialog")) == 0 and is_looking_back(tab)
}
