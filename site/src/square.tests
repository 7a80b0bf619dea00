import test_tabs { BrowserTab, css, open_tab, wait }
import ./helpers { choose, is_scrolled_to, painted_on, play }
import ./point { Point }
import ./reader { read_crossing_places }

with test_tabs

fn number_in(tab: BrowserTab, selector: Str, name: Str) -> F64 {
  tab.attribute(css(selector), name)?.to_float() else panic("there's no number")
}

test "only hands and carts are drawn over the ropes, and no hand is on a crossing" {
  set_time_limit(120s)
  tab = open_tab("/")
  choose(tab, each(1..=12))
  expect tab.count(css(".ropes ~ :not(.hand, .cart)")) == 0
    and tab.count(css(".ropes ~ .cart")) == 4
  places = read_crossing_places(painted_on(tab))
  hands = tab.count(css(".square > circle.hand"))
  expect hands >= 6 and not places.is_empty()
  for i in 1..=hands {
    hand = ".square > circle:nth-of-type({i})"
    middle = Point { x: number_in(tab, hand, "cx"), y: number_in(tab, hand, "cy") }
    radius = number_in(tab, hand, "r")
    expect places.all(place => place.distance_to(middle) > radius)

    // Wherever a hand is, the rope that it holds shows on both sides of it.
    expect 2.0 * radius < number_in(tab, ".ropes > g:first-child > .rope", "stroke-width")
  }
}

test "no cart, as the browser lays it out, stands on a crossing" {
  set_time_limit(120s)
  tab = open_tab("/")
  tab.set_reduced_motion(true)
  tab.click("Tie your own")

  // Of the tangles that a search tried, this one has a crossing nearest to a cart.
  play(tab, "TTTTTRRTRTTT")
  for _ in 0..4 {
    square = tab.bounding_box(css(".square"))
    places = read_crossing_places(painted_on(tab)).map(place => Point {
      x: square.x + square.width * (place.x + 500.0) / 1000.0,
      y: square.y + square.height * (place.y + 500.0) / 1000.0,
    })

    expect places.size == 9
    for name in ["jiaozi", "bao", "wonton", "tea"] {
      // The first part is the glow, which can be seen through.
      for i in 2..=tab.count(css(".cart.{name} > *")) {
        box = tab.bounding_box(css(".cart.{name} > :nth-child({i})"))
        expect not places.any(place => {
          box.x <= place.x <= box.x + box.width and box.y <= place.y <= box.y + box.height
        })
      }
    }

    play(tab, "R")
  }
}

test "on any screen, the square is in sight when the lines come free and while they're pulled" {
  set_time_limit(120s)
  tab = open_tab("/")
  tab.set_frame_rate(4)
  (width, height) = each((320, 568), (375, 667), (667, 375), (1366, 700))
  tab.resize(width, height)
  (order, keys) = each(("Jiaozi, 0 of 3 dumplings", "rt"), ("Tie your own", "trt"))
  tab.click(order)
  for key in keys.chars { tab.press("{key}") }

  wait(2s)
  expect is_scrolled_to(tab, css(".square"), height)
  for button in ["Pull them tight", "Put them back"] {
    // The player may have scrolled further than it takes to reach the button.
    tab.scroll_by(button, 0.0, 200.0)
    tab.click(button)
    wait(500ms)
    expect is_scrolled_to(tab, css(".square"), height)
  }
}
