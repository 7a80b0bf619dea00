import random
import test_tabs { css, open_tab, role, wait }
import ./helpers { choose, corners, figures, painted_on, play, says_free, shows }
import ./reader { read_weave }
import ./weave { Story }

with test_tabs

test "the drawing has the crossings that the moves made" {
  tab = open_tab("/")
  expect shows(tab, 4, -1, 1) and figures(tab) == ["0", "1", "4"]
  play(tab, "RTT")
  expect shows(tab, 6, 3, 1) and figures(tab) == ["3", "1", "6"]
  play(tab, "RTRT")
  expect shows(tab, 8, -1, 2) and figures(tab) == ["7", "1", "8"]
}

test "the page paints the right rope on top all through moves and Undos that pile up" {
  set_time_limit(120s)
  tab = open_tab("/?tangle=TTRT")
  tab.set_frame_rate(20)
  var story = Story([:twist, :twist, :rotate, :twist])
  for button in ["Twist", "Undo", "Rotate", "Twist", "Twist", "Undo", "Undo", "Undo", "Twist"] {
    tab.click(button)
    match button {
      "Twist" => story.make(:twist)
      "Rotate" => story.make(:rotate)
      else => expect story.undo()
    }

    for _ in 0..8 {
      wait(100ms)
      expect story.goes_on_to(read_weave(painted_on(tab)))
    }
  }

  wait(1s)
  expect read_weave(painted_on(tab)) == story.ending()
}

test "a twist swaps the carts on the right, and a rotation sends them all clockwise" {
  tab = open_tab("/")
  expect corners(tab) == ["tea", "bao", "wonton", "jiaozi"]
  play(tab, "R")
  expect corners(tab) == ["jiaozi", "tea", "bao", "wonton"]
  play(tab, "T")
  expect corners(tab) == ["jiaozi", "bao", "tea", "wonton"]
}

test "the lower cart is the one that's seen to go over" {
  tab = open_tab("/")
  tab.click("Twist")
  wait(300ms)
  expect tab.texts(css(".cart:last-child text")) == ["wonton"]
}

test "the cart that went over comes back over, when its twist is undone" {
  tab = open_tab("/?tangle=T")
  play(tab, "TT")
  for cart in ["tea", "bao"] {
    tab.click("Undo")
    wait(700ms)
    expect tab.texts(css(".cart:last-child text")) == [cart]
    wait(1s)
  }
}

test "the lines are declared free at zero, with all their crossings still drawn" {
  tab = open_tab("/")
  tab.click("Twist")
  expect not says_free(tab) and tab.is_disabled("Twist") and tab.is_disabled("Rotate")
  wait(1.5s)
  expect says_free(tab) and shows(tab, 5, 0, 1)
  expect tab.is_visible("It took 1 move, and can't be done in fewer.")
  expect tab.is_visible(role(:img, "3 of 3 dumplings"))
}

test "a longer way earns fewer dumplings" {
  tab = open_tab("/")
  play(tab, "RRT")
  expect tab.is_visible("It took 3 moves, but can be done in 1.")
  expect tab.is_visible(role(:img, "2 of 3 dumplings"))
}

test "lines that run from top to bottom aren't free, even where they don't touch" {
  tab = open_tab("/")
  for moves in ["T", "RT"] {
    play(tab, moves)
    tab.click("Next order")
  }

  expect tab.is_visible("Gyoza") and shows(tab, 2, 1, 0) and not says_free(tab)
  play(tab, "T")
  expect shows(tab, 3, 1, 0) and not says_free(tab)
  play(tab, "R")
  expect says_free(tab)
}

test "Undo takes back a move, even one that's still being shown or that won" {
  tab = open_tab("/")
  expect tab.is_disabled("Undo")
  tab.click("Twist")
  wait(300ms)
  tab.click("Undo")
  play(tab, "RT")
  expect shows(tab, 5, 2, 1) and figures(tab) == ["2", "1", "5"] and not says_free(tab)
  tab.click("Undo")
  tab.click("Undo")
  wait(1.5s)
  expect shows(tab, 4, -1, 1) and tab.is_disabled("Undo")
}

test "starting over in the middle of a move leaves nothing of it behind" {
  tab = open_tab("/")
  play(tab, "R")
  tab.click("Twist")
  wait(500ms)
  tab.click("Start over")
  expect shows(tab, 4, -1, 1) and figures(tab) == ["0", "1", "4"]
  play(tab, "T")
  expect says_free(tab)
}

test "the ropes run out at 30 crossings" {
  set_time_limit(120s)
  tab = open_tab("/")
  tab.set_reduced_motion(true)
  play(tab, "R" + "T".repeat(26))
  expect tab.is_disabled("Twist") and tab.is_enabled("Rotate") and shows(tab, 30, 27, 1)
  expect tab.has_text(role(:alert), "The ropes have run out at 30 crossings.")
  tab.click("Undo")
  expect tab.is_enabled("Twist") and tab.count(role(:alert)) == 0
}

test "the notice offers a way to twist again exactly when there is one" {
  set_time_limit(120s)
  tied = each(28..=30)
  tab = open_tab("/?tangle=R" + "T".repeat(tied))
  tab.set_frame_rate(4)
  play(tab, "T".repeat(30 - tied))
  is_offered = tab.has_text(role(:alert), "To twist again")
  way_out = each("Undo", "Start over")
  if tab.is_enabled(way_out) { tab.click(way_out) }
  expect tab.is_enabled("Twist") == is_offered
}

test "for someone who asks for less motion, a move is shown at once" {
  set_time_limit(120s)
  tab = open_tab("/")
  tab.set_reduced_motion(true)
  tab.click("Twist")
  expect says_free(tab) and shows(tab, 5, 0, 1)
}

test "a cart on the left rotates when it's tapped, and one on the right twists when it's dragged" {
  set_time_limit(120s)
  tab = open_tab("/")
  tab.click(css(".cart.tea"))
  wait(1.5s)
  expect shows(tab, 4, 1, 1)
  tab.drag(css(".cart.bao"), css(".cart.tea"))
  wait(1.5s)
  expect shows(tab, 5, 2, 1)
  expect tab.name_of(css(".square"))
    == "Two ropes with 5 crossings. Clockwise from the top left, the carts are red jiaozi, red bao, jade tea, jade wonton."
}

test "the square and the moves are on the screen together, after choosing from the menu" {
  set_time_limit(120s)
  tab = open_tab("/")
  (width, height) = each((320, 700), (390, 750), (844, 390), (820, 1180), (1366, 700))
  tab.resize(width, height)
  tab.click("Hint")
  choose(tab, 12)
  wait(1s)
  expect not tab.overflows_horizontally(css("html"))
  for target in [css(".square"), "Twist"] {
    box = tab.bounding_box(target)
    expect box.y > -1.0 and box.y + box.height <= F64(height) and box.x + box.width <= F64(width)
  }
}

test "whatever is pressed, the drawing ends up agreeing with the hint" {
  set_time_limit(120s)
  tab = open_tab("/")
  tab.set_frame_rate(10)
  tab.click("Hint")
  buttons = ["Twist", "Twist", "Rotate", "Undo", "Start over", "Pull them tight", "Next order"]
  var rng = random.new(each(0..12))
  for _ in 0..14 {
    button = role(:button, rng.choice(buttons) else panic("there are no buttons"))
    if tab.is_visible(button) and tab.is_enabled(button) { tab.click(button) }
    wait(Duration.from_ms(rng.below(3) * rng.below(400)))
  }

  if tab.is_visible("Put them back") { tab.click("Put them back") }
  wait(3s)
  parts = tab.texts(css(".stacked > span")).map(part => part.to_int() else panic("not a number"))
  top = if tab.has_text(css(".fraction"), "−") { -parts[0] } else { parts[0] }
  crossings = figures(tab).last()?.to_int() else panic("there's no count of crossings")
  expect shows(tab, crossings, top, parts.get(1) else 1)
  expect says_free(tab) == (top == 0)
}

test "pressing things at random never breaks the page" {
  set_time_limit(120s)
  open_tab("/").run_random_steps(50)
}
