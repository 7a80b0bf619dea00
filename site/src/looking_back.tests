// Looks back over a round at random while a second tab plays it, and compares the page with a plain
// model.
import random
import test_tabs { BrowserTab, css, open_tab, wait }
import ./helpers { choose, figures, painted_on, play, says_free }
import ./letters { moves_for }
import ./reader { read_weave }
import ./weave { weave_after }

with test_tabs

// This is Mandu. Moves are written as T and R.
const setup = "TT"
const shortest = "RTRTT"

type Model { yours: Text, is_on_shortest: Bool = false, step: Int }

fn Model.listed(self) -> Text {
  if @is_on_shortest { shortest } else { @yours }
}

fn Model.switch(edit self) {
  @is_on_shortest = not @is_on_shortest
  while @yours.first_bytes(@step) != shortest.first_bytes(@step) { @step -= 1 }
}

fn label_after(letters: Str) -> Text {
  var fraction = (0, 1)
  for letter in letters.bytes {
    (top, bottom) = fraction
    fraction = if letter == 'T' { (top + bottom, bottom) } else { (-bottom, top) }
  }

  (top, bottom) = fraction
  sign = if top * bottom < 0 { "−" } else { "" }
  if bottom.abs() == 1 { "{sign}{top.abs()}" } else { "{sign}{top.abs()}/{bottom.abs()}" }
}

fn compare(tab: BrowserTab, made: Str) {
  letters = setup + made
  moves = moves_for(letters)
  expect read_weave(painted_on(tab)) == weave_after(moves)
  expect figures(tab) == ["{made.size}", "5", "{moves.count(move => move == :twist)}"]
  expect tab.name_of(css(".fraction")) == "The fraction is {label_after(letters)}"
}

fn all_stored(tab: BrowserTab) -> List<(Text, Text?)> {
  tab.stored_keys(:local).sorted().map(key => (key, tab.stored(:local, key)))
}

test "whatever is pressed in a look back, each step is its moves' own, and nothing is stored" {
  set_time_limit(120s)
  (yours, first_slip) = each(("RTTRTRTTT", 2), ("RTRRR", 3), ("TR", 0), ("RTR", 0))
  var rng = random.new(each(0..2)), model = Model { yours, step: first_slip }
  (tab, other) = (open_tab("/"), open_tab("/"))
  for each_tab in [tab, other] {
    each_tab.set_frame_rate(2)
    choose(each_tab, 5)
  }

  play(tab, yours)
  for key in ["h", "l"] { tab.press(key) }

  for _ in 0..24 {
    if rng.chance(0.2) { other.click("Rotate") }
    stored = all_stored(tab)
    match rng.below(7) {
      0 => {
        tab.press("left")
        model.step = max(model.step - 1, 0)
      }
      1 | 2 | 3 => {
        tab.press("right")
        model.step = min(model.step + 1, model.listed().size)
      }
      4 => {
        model.step = rng.below(model.listed().size) + 1
        tab.click(css("#listing li:nth-child({model.step}) button"))
      }
      5 => {
        tab.click(if model.is_on_shortest { "Your moves" } else { "Shortest way" })
        model.switch()
      }
      else => for key in ["t", "r", "u"] { tab.press(key) }
    }

    wait(2s)
    compare(tab, model.listed().first_bytes(model.step))
    expect all_stored(tab) == stored and not says_free(tab)
    expect tab.is_visible("Play on from here")
      == (not model.is_on_shortest and model.step < yours.size)
  }

  stored = all_stored(tab)
  tab.press("escape")
  compare(tab, yours)
  expect all_stored(tab) == stored and says_free(tab) == (label_after(setup + yours) == "0")
}
