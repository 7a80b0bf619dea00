// Where unfinished rounds wait in the browser. Each has a key of its own, and they don't share a
// slot, so that neither a second tab nor a damaged value can cost one round another's moves.
import storage
import ./kept
import ./menu { Dish }
import ./order { Order }
import ./play { Play }
import ./puzzle { Puzzle }

pub fn open(order: Order) -> Play { kept.restore(order, get(name_of(order))) }

pub fn keep(play: Play) {
  put(name_of(play.order), kept.write(play))
  if play.order is :special(_) { look_for_special() }
  mark_as_open(play)
}

// It takes a move for one special to replace another, which a second tab may have played since.
pub fn keep_unless_replaced(play: Play) {
  is_replaced = kept.is_of_another_tangle(play.order, get(name_of(play.order)))
  if is_replaced { mark_as_open(play) } else { keep(play) }
}

pub fn mark_as_open(play: Play) {
  put("last-open", if play.is_over() { "" } else { name_of(play.order) })
}

// This is none after a finished order, and after a special, which a visit opens only by its link.
pub fn last_open() -> Order? {
  name = get("last-open")
  if name == name_of(:workshop) { :workshop } else { :dish(try Dish.from_name(name)) }
}

fn name_of(order: Order) -> Text {
  match order {
    :dish(dish) => dish.name
    :special(_) => "special"
    :workshop => "workshop"
  }
}

fn key_for(name: Str) -> Text { "dumpling-lines.kept.{name}" }

fn stored(name: Str) -> Text { Storage.get(:local, key_for(name)) else "" }

// Text that the browser wouldn't store lasts for this visit, unless another tab stores a later one.
data Refused { text: Text, in_place_of: Text }

var refused = Map<Text, Refused>()

fn get(name: Str) -> Text {
  text = stored(name)
  if @refused.get(name) is some(newer) and newer.in_place_of == text { newer.text } else { text }
}

fn put(name: Str, text: Str) {
  // The scores have another key, so nothing here can harm them.
  claim before Storage.set(_, key, _) { key.starts_with("dumpling-lines.kept.") }

  if Storage.set(:local, key_for(name), text) {
    _ = @refused.swap_remove(name)
  } else {
    @refused[name] = Refused { text, in_place_of: stored(name) }
  }
}

// The special that has kept moves, whichever tab made them.
pub var special: Puzzle? = kept.unfinished_special(get("special"))

fn look_for_special() { @special = kept.unfinished_special(get("special")) }

live other_tabs = storage.watch(key_for("special"), on.outside_change: look_for_special())
