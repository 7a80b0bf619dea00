// Plays in two tabs at random, and compares each with a plain model of what's to be kept.
import random
import test_tabs { BrowserTab, css, open_tab, wait }
import ./helpers { choose, moves_on, painted_on, says_free }
import ./letters { moves_for }
import ./reader { read_weave }
import ./weave { weave_after }

with test_tabs

// The dishes are the menu's first four. The first special is the same tangle as Jiaozi.
table Place     | title: Str          | setup: Str {
  shumai        | "Shumai"            | "TTRTRT"
  jiaozi        | "Jiaozi"            | "T"
  gyoza         | "Gyoza"             | "RTT"
  momo          | "Momo"              | "TTRT"
  workshop      | "Your own recipe"   | ""
  special       | "Tonight's special" | "T"
  other_special | "Tonight's special" | "TR"
}

fn Place.is_dish(self) -> Bool { Int(self) < Int(Place.workshop) }
fn Place.is_special(self) -> Bool { Int(self) > Int(Place.workshop) }

// What one tab has open, and what an Undo would bring back. Moves are written as T and R.
data Seat { place: Place, moves: Text, wiped: Text = "" }

fn Seat.is_finished(self) -> Bool {
  var fraction = (0, 1)
  for letter in (@place.setup + @moves).bytes {
    (top, bottom) = fraction
    fraction = if letter == 'T' { (top + bottom, bottom) } else { (-bottom, top) }
  }

  fraction.0 == 0 and @place != :workshop
}

fn Seat.can_undo(self) -> Bool { @moves != "" or @wiped != "" }

type Model { kept: Map<Place, Text> = Map(), best: Map<Place, Int> = Map(), last: Place? = none }

fn Model.open(edit self, place: Place) -> Seat {
  @last = if place.is_special() { none } else { place }
  Seat { place, moves: @kept.get(place) else "" }
}

fn Model.arrive(edit self) -> Seat {
  left = Place.all.first_where(place => place.is_dish() and not @best.has(place))
  @open(@last else left else panic("the model has run out of dishes"))
}

// The special that has kept moves, if any has.
fn Model.waiting(self) -> Place? {
  Place.all.first_where(place => place.is_special() and (@kept.get(place) else "") != "")
}

fn Model.change(edit self, seat: Seat, is_move: Bool) {
  (place, count) = (seat.place, seat.moves.size)
  @last = if place.is_special() or seat.is_finished() { none } else { place }
  if place.is_dish() and seat.is_finished() {
    @best[place] = min(count, @best.get(place) else count)
  }

  if place.is_special() {
    if not is_move and not @kept.has(place) { return }
    @kept.retain((other, _) => not other.is_special())
  }

  @kept[place] = if seat.is_finished() { "" } else { seat.moves }
}

// What's typed in the workshop's box, and the moves that it ties unless it's refused.
const numbers: List<(Str, Str?)> = [
  ("3/5", "TTRTTTRT"), ("-0.5", "TTR"), ("0", ""), ("31", none), ("three", none),
]

type Act = twist | rotate | undo | start_over | go | resume | reload | tie(Int)

fn act(what: Act, goal: Place, tab: BrowserTab, edit seat: Seat, edit model: Model) {
  match what {
    :twist | :rotate => if not seat.is_finished() {
      tab.click(if what == :twist { "Twist" } else { "Rotate" })
      seat = Seat {
        place: seat.place,
        moves: seat.moves + (if what == :twist { "T" } else { "R" }),
      }

      model.change(seat, true)
    }
    :undo => if seat.can_undo() {
      tab.click("Undo")
      moves: Text = if seat.moves == "" { seat.wiped } else { seat.moves[..seat.moves.size - 1] }
      seat = Seat { place: seat.place, moves }
      model.change(seat, false)
    }
    :start_over => if seat.moves != "" {
      tab.click("Start over")
      seat = Seat {
        place: seat.place,
        moves: "",
        wiped: if seat.is_finished() { "" } else { seat.moves },
      }

      model.change(seat, false)
    }
    :go if goal.is_special() => {
      tab.visit("/?tangle={goal.setup}")
      seat = model.open(goal)
    }
    :go => {
      if goal.is_dish() { choose(tab, Int(goal) + 1) } else { tab.click("Tie your own") }
      opened = model.open(goal)
      if goal != seat.place or seat.is_finished() { seat = opened }
    }
    :resume => if model.waiting() is some(place) {
      tab.click("Resume the special")
      seat = model.open(place)
      expect tab.address() == "/?tangle={place.setup}"
    }
    :reload => {
      tab.reload()
      seat = if seat.place.is_special() { model.open(seat.place) } else { model.arrive() }
    }
    :tie(which) => {
      if seat.place != :workshop { act(:go, :workshop, tab, edit seat, edit model) }
      (text, moves) = numbers[which]
      tab.type("Tie a number", text)
      tab.click("Tie it")
      seat = Seat { place: :workshop, moves: moves else return }
      model.change(seat, true)
    }
  }
}

fn compare(tab: BrowserTab, seat: Seat, model: Model) {
  moves = moves_for(seat.place.setup + seat.moves)
  expect tab.texts(css(".ticket h2")) == [seat.place.title]
  expect moves_on(tab) == seat.moves.size and says_free(tab) == seat.is_finished()
  expect read_weave(painted_on(tab)) == weave_after(moves)
  expect tab.is_enabled("Undo") == seat.can_undo()
  expect tab.is_enabled("Start over") == (seat.moves != "")

  // Every other round always has its button, so no kept moves are out of the menu's reach.
  expect tab.is_visible("Resume the special") == (model.waiting() is not none)

  scores = model.best.map((dish, best) => "\"{dish.name}\":{best}").join(",")
  saved = tab.stored(:local, "dumpling-lines.scores") else `{"fewest_moves":{}}`
  expect saved == `{"fewest_moves":{` + scores + "}}"
}

test "whatever two tabs do, each round comes back as it was left, and only a win changes a score" {
  set_time_limit(120s)
  var rng = random.new(each(0..8)), model = Model {}
  tabs = [open_tab("/"), open_tab("/")]
  var seats = [model.arrive(), model.arrive()]
  for tab in tabs { tab.set_frame_rate(2) }

  // Moves come up more often than the rest, so that some rounds are won, and so does undoing a
  // wipe.
  choices = [Act.twist, :rotate, :undo, :start_over, :go, :resume, :reload, :twist, :rotate, :go]
  for step in 1..=70 {
    (which, goal) = (rng.below(2), Place.all[rng.below(Place.all.size)])
    what: Act = if step % 7 == 0 {
      :tie(rng.below(numbers.size))
    } else if seats[which].wiped != "" and rng.chance(0.4) {
      :undo
    } else {
      choices[rng.below(choices.size)]
    }

    act(what, goal, tabs[which], edit seats[which], edit model)
    wait(3s)
    compare(tabs[which], seats[which], model)
  }
}
