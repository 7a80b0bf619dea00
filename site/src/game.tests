import random
import test_tabs { BrowserTab, css, open_tab, role, wait }
import ./helpers { choose }

with test_tabs

type Press = twist | rotate | undo | pull | start_over | pause

table label_of(press: Press) -> Str {
  :twist      => "Twist"
  :rotate     => "Rotate"
  :undo       => "Undo"
  :pull       => "Pull them tight"
  :start_over => "Start over"
  :pause      => ""
}

// The verdict, the workshop and the hint each have their own way of saying it.
fn mentions_freedom(tab: BrowserTab) -> Bool { tab.screen().contains("lines are free") }

// The test keeps fractions of its own, so it doesn't take the page's word for what's zero.
fn check_presses(is_workshop: Bool, presses: [Press]) {
  tab = open_tab("/")
  tab.set_frame_rate(4)
  tab.click("Hint")
  if is_workshop { tab.click("Tie your own") } else { choose(tab, 2) }
  var fractions: List<(Int, Int)> = [(if is_workshop { 0 } else { 1 }, 1)], best: Int? = none
  var before_wipe = List<(Int, Int)>()
  for press in presses {
    button = role(:button, label_of(press))
    if press == :pause {
      wait(2s)
    } else if tab.is_visible(button) and tab.is_enabled(button) {
      tab.click(button)
      (top, bottom) = fractions[fractions.size - 1]
      match press {
        :twist => fractions.push((top + bottom, bottom))
        :rotate => fractions.push((-bottom, top))
        :undo if fractions.size == 1 => fractions = before_wipe
        :undo => fractions.truncate(fractions.size - 1)
        :start_over => {
          before_wipe = fractions
          fractions.truncate(1)
        }
        else => {}
      }
    }

    moves = fractions.size - 1
    is_zero = fractions[moves].0 == 0
    if is_zero and not is_workshop { best = min(moves, best else moves) }
    expect mentions_freedom(tab) == is_zero
    expect is_zero or tab.count(css(".feast, .is_happy")) == 0
    expect is_zero or not (tab.is_visible("Pull them tight") or tab.is_visible("Put them back"))
    expect tab.stored(:local, "dumpling-lines.scores")
      == best.map(fewest => `{"fewest_moves":{"jiaozi":` + "{fewest}}}")
  }
}

test "the page speaks of freedom, offers a pull and saves a score only at zero" {
  set_time_limit(120s)
  var rng = random.new(each(0..6))

  // Moves come up more often than the rest, so that a session gets somewhere.
  choices = Press.all[..] + [Press.twist, :twist, :rotate, :rotate]
  check_presses(each(false, true), List.filled_by(16, _ => choices[rng.below(choices.size)]))
}

test "that holds through a win, a pull, an Undo and a better win" {
  set_time_limit(120s)
  check_presses(each(false, true), [
    :rotate, :rotate, :rotate, :twist, :pause, :pull, :pause, :undo, :undo, :undo, :twist, :pause,
    :pull, :start_over, :twist, :rotate, :twist, :pause, :pull, :pause, :twist, :pause,
  ])
}
