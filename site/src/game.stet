// The game that's being played, and the things that a player can do to it.
import storage
import ./curve { Curves }
import ./fraction { Move }
import ./link { linked_order, show_in_address }
import ./menu { Dish }
import ./motion { each_frame, wants_stillness }
import ./order { Order, surprise }
import ./play { Play }
import ./scores { Scores }
import ./tug

live saved = storage.slot("dumpling-lines.scores", Scores {})
pub live scores = @saved.value

var play = Play(linked_order() else :dish(@scores.next_dish()))

pub live order = @play.order
pub live puzzle = @play.puzzle
pub live round = @play.round
pub live tangle = @round.tangle
pub live frame = @play.frame()
pub live curves = tug.curves else Curves.of(@frame)
pub live is_moving = @play.is_moving()
pub live is_declared_free = @play.is_declared_free()

// The workshop is generous.
pub live dumplings = @puzzle?.dumplings_for(@round.steps.size) else 3

pub fn serve(order: Order) {
  begin(order)
  show_in_address(order)

  // On a phone, the menu is a long way below the square.
  Window.scroll_into_view("title")
}

pub fn serve_surprise() { serve(:special(surprise(Random.below(1_000_000_000)))) }

pub fn start_over() { begin(@order) }

fn begin(order: Order) {
  @play = Play(order)
  tug.forget()
}

pub fn can_make(move: Move) -> Bool { @order.allows(move, @tangle) }

pub fn make(move: Move) {
  if not @play.make(move) { return }
  if @tangle.is_free() and @order is :dish(dish) { save_score(dish, @round.steps.size) }
  show_change()
}

fn save_score(dish: Dish, moves: Int) { @saved.change(scores => scores.record(dish, moves)) }

pub fn undo() {
  if @play.undo() { show_change() }
}

fn show_change() {
  tug.forget()
  if wants_stillness() { @play.skip_to_end() }
}

pub fn pull_tight() {
  if @is_declared_free { tug.pull(Curves.of(@frame)) }
}

task show_films {
  run while @is_moving

  await each_frame(seconds => @play.advance(seconds))
}
