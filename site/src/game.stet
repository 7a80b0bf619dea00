// The game that's being played, and the things that a player can do to it.
import storage
import ./curve { Curves }
import ./fraction { Move }
import ./link { linked_order, show_in_address }
import ./menu { Dish }
import ./motion { each_frame, wants_stillness }
import ./order { Order, surprise }
import ./reel { Reel }
import ./round { Round }
import ./scores { Scores }
import ./tangle { Tangle }
import ./tug

live saved = storage.slot("dumpling-lines.scores", Scores {})
pub live scores = @saved.value

pub var order: Order = linked_order() else :dish(@scores.next_dish())
pub live puzzle = @order.puzzle()
live start = @puzzle?.start else Tangle()
live setup: List<Move> = @puzzle?.setup else []

// The reel has a resting place for every move of the setup and the round, so they change together.
pub var round = Round(@start)
var reel = Reel(@setup)

pub live tangle = @round.tangle
pub live frame = @reel.frame()
pub live curves = tug.curves else Curves.of(@frame)
pub live is_moving = @reel.is_playing()

// The news waits until the drawing has caught up with the moves.
pub live is_declared_free = @tangle.is_free() and not @is_moving

// The workshop is generous.
pub live dumplings = @puzzle?.dumplings_for(@round.steps.size) else 3

pub fn serve(order: Order) {
  @order = order
  start_over()
  show_in_address(order)

  // On a phone, the menu is a long way below the square.
  Window.scroll_into_view("title")
}

pub fn serve_surprise() { serve(:special(surprise(Random.below(1_000_000_000)))) }

pub fn start_over() {
  @round = Round(@start)
  @reel = Reel(@setup)
  tug.forget()
}

// A puzzle is over once its lines are free, but the workshop never is.
pub fn can_make(move: Move) -> Bool {
  @tangle.allows(move) and (@order == :workshop or not @tangle.is_free())
}

pub fn make(move: Move) {
  if not can_make(move) { return }
  @reel.play(move, @tangle)
  @round.make(move)
  if @tangle.is_free() and @order is :dish(dish) { save_score(dish, @round.steps.size) }
  show_change()
}

fn save_score(dish: Dish, moves: Int) { @saved.change(scores => scores.record(dish, moves)) }

pub fn undo() {
  step = @round.undo() else return
  @reel.rewind(step.move, step.before)
  show_change()
}

fn show_change() {
  tug.forget()
  if wants_stillness() { @reel.skip_to_end() }
}

pub fn pull_tight() {
  if @is_declared_free { tug.pull(Curves.of(@frame)) }
}

task show_films {
  run while @is_moving

  await each_frame(seconds => @reel.advance(seconds))
}
