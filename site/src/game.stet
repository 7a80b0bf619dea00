// The player's round, and the things that a player can do to it. A look back shows other steps in
// its place, so the picture and its figures come from shown.stet.
import browser
import storage
import ./browser_store
import ./curve { Curves }
import ./fraction { Move }
import ./kept_special
import ./link { has_link, linked_order, show_in_address }
import ./look_back { LookBack, has_look_back }
import ./looking_back
import ./motion { each_frame, wants_stillness }
import ./order { Order, surprise }
import ./play { Play, Score }
import ./recipe { Refusal, workshop_for }
import ./scores { Scores }
import ./shelf
import ./tug

live saved = storage.slot("dumpling-lines.scores", Scores {})
pub live scores = @saved.value

pub var play = shelf.fetch(first_order())

pub live order = @play.order
pub live puzzle = @play.puzzle
pub live is_moving = @play.is_moving()
pub live is_lost = @play.is_lost()
live has_moves = not @play.round.steps.is_empty()

// This is the round as it was before Start over, for as long as an Undo can bring it back.
var wiped: Play? = none

// Bringing it back never takes the place of another round, or of moves that were made since.
tested claim if @wiped is some(before) { before.order == @order and @play.round.steps.is_empty() }

fn first_order() -> Order {
  wanted = if has_link() { linked_order() } else { shelf.last_open() }
  wanted else :dish(@scores.next_dish())
}

task arrive {
  open(@order)

  // The browser's Back and Forward can bring this page back with its vars as they were, though a
  // later page in the tab has played on since. That opens what a reload would.
  window.on_pageshow(event => if event.persisted { open(first_order(), afresh: true) })
}

// Every round is opened here, with the moves that are kept for it. The one that's under way is left
// as it is, with any chance to undo Start over, unless it's wanted `afresh`.
fn open(order: Order, afresh: Bool = false) {
  looking_back.close()
  if afresh or order != @order or @play.is_over() { begin(shelf.fetch(order)) }
  shelf.mark_as_open(@play)
}

fn begin(take next: Play) {
  claim tug.forget called

  @play = next
  @wiped = none
  tug.forget()
}

// Opens a round that the player has chosen.
pub fn serve(order: Order, afresh: Bool = false) {
  open(order, afresh: afresh)
  show_in_address(order)

  // On a phone, the menu is a long way below the square.
  Window.scroll_into_view("title")
}

pub fn serve_surprise() { serve(:special(surprise(Random.below(1_000_000_000)))) }

// The moves that are kept may be another tab's, even if this special is the round under way.
pub fn resume_special() {
  serve(:special(kept_special.waiting else return), afresh: true)
}

pub live can_start_over = not looking_back.is_open and @has_moves

pub fn start_over() {
  claim if old looking_back.is_open { begin never called and browser_store.put never called }

  if not @can_start_over { return }
  before = @play.set_aside()
  begin(Play(@order))
  @wiped = before
  shelf.keep_unless_replaced(@play)
}

// Replaces the workshop's moves with the fewest that tie this number, or says why it can't.
pub fn tie(text: Str) -> Refusal? {
  claim if result is not none { begin never called and browser_store.put never called }
  claim if old @order != :workshop { begin never called and browser_store.put never called }
  claim before browser_store.put(name, _) { name == "workshop" or name == "last-open" }

  if @order != :workshop { return none }
  tied = workshop_for(text) catch refusal { return refusal }
  shelf.keep(tied)
  begin(tied)
  none
}

pub fn can_make(move: Move) -> Bool { @order.allows(move, @play.round.tangle) }

pub fn make(move: Move) {
  if not make_and_show(move) { return }
  if @play.score() is some(score) { save_score(score) }
  shelf.keep(@play)
}

// This is apart from `make` so that its claims can be proved. Saving a score lets the page's
// runtime run other code, and the prover can't tell what that calls.
fn make_and_show(move: Move) -> Bool {
  claim after Play.make returned true { tug.forget called }
  claim if old looking_back.is_open { not result and Play.make never called }

  if looking_back.is_open or not @play.make(move) { return false }
  @wiped = none
  show_change()
  true
}

fn save_score(score: Score) { @saved.change(scores => scores.record(score)) }

pub live can_undo = not looking_back.is_open and (@has_moves or @wiped is not none)

pub fn undo() {
  claim after Play.undo returned true { tug.forget called }
  claim if old looking_back.is_open {
    Play.undo never called and begin never called and browser_store.put never called
  }

  if looking_back.is_open { return }
  if @wiped is some(before) {
    begin(before)
  } else {
    if not @play.undo() { return }
    show_change()
  }

  shelf.keep_unless_replaced(@play)
}

fn show_change() {
  tug.forget()
  if wants_stillness() { @play.skip_to_end() }
}

pub fn pull_tight() {
  claim before tug.pull(_) { last Play.win returned some(_) }

  if @play.win() is not none { tug.pull(Curves.of(@play.frame())) }
}

pub live can_look_back = not looking_back.is_open and has_look_back(@play)

pub fn open_look_back() {
  looking_back.open(LookBack.of(@play) else return)
  @play.skip_to_end()
  tug.forget()
  Window.scroll("html", 0, 0)
}

pub fn back_to_game() {
  looking_back.close()

  // After a win, the verdict takes the focus.
  if @can_look_back and not @play.is_over() { Window.focus("look-back") }
  Window.scroll_into_view("square")
}

pub fn play_on() {
  claim before Play.cut_back { last LookBack.can_play_on returned true }

  look_back = looking_back.current else return
  if not look_back.can_play_on() { return }

  @play.cut_back(look_back.step())
  shelf.keep_unless_replaced(@play)
  back_to_game()
}

task show_films {
  run while @is_moving

  await each_frame(seconds => @play.advance(seconds))
}
