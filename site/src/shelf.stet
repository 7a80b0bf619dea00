// Where unfinished rounds wait in the browser. Each has a key of its own, and they don't share a
// slot, so that neither a second tab nor a damaged value can cost one round another's moves.
import ./browser_store
import ./kept
import ./kept_special
import ./menu { Dish }
import ./order { Order }
import ./play { Play }

// What's kept under this name is the name of the round that a visit opens on.
const last_open_name = "last-open"

pub fn fetch(order: Order) -> Play { kept.restore(order, browser_store.get(name_of(order))) }

pub fn keep(play: Play) {
  browser_store.put(name_of(play.order), kept.write(play))
  if play.order is :special(_) { kept_special.refresh() }
  mark_as_open(play)
}

// It takes a move for one special to replace another, which a second tab may have played since.
pub fn keep_unless_replaced(play: Play) {
  is_replaced = kept.is_of_another_tangle(play.order, browser_store.get(name_of(play.order)))
  if is_replaced { mark_as_open(play) } else { keep(play) }
}

pub fn mark_as_open(play: Play) {
  browser_store.put(last_open_name, if play.is_over() { "" } else { name_of(play.order) })
}

// This is none after a finished order, and after a special, which a visit opens only by its link.
pub fn last_open() -> Order? {
  name = browser_store.get(last_open_name)
  if name == name_of(:workshop) { :workshop } else { :dish(try Dish.from_name(name)) }
}

fn name_of(order: Order) -> Text {
  match order {
    :dish(dish) => dish.name
    :special(_) => kept_special.name
    :workshop => "workshop"
  }
}
