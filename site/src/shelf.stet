// Where unfinished rounds wait in the browser. Each has a key of its own, and they don't share a
// slot, so that neither a second tab nor a damaged value can cost one round another's moves.
import ./kept
import ./order { Order }
import ./play { Play }

pub fn open(order: Order) -> Play {
  Play.resumed(order, kept.moves_for(order, get(name_of(order))))
}

pub fn keep(play: Play) { put(name_of(play.order), kept.write(play)) }

// It takes a move for one special to replace another, which a second tab may have played since.
pub fn keep_unless_replaced(play: Play) {
  if not kept.is_of_another_tangle(play.order, get(name_of(play.order))) { keep(play) }
}

fn name_of(order: Order) -> Text {
  match order {
    :dish(dish) => dish.name
    :special(_) => "special"
    :workshop => "workshop"
  }
}

fn key_for(name: Str) -> Text { "dumpling-lines.kept.{name}" }

fn get(name: Str) -> Text { Storage.get(:local, key_for(name)) else "" }

fn put(name: Str, text: Str) { _ = Storage.set(:local, key_for(name), text) }
