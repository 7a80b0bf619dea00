// Text that's kept in the browser by name, and how the page copes if the browser won't store it.

pub fn key_for(name: Str) -> Text { "dumpling-lines.kept.{name}" }

fn stored(name: Str) -> Text { Storage.get(:local, key_for(name)) else "" }

// Text that the browser wouldn't store lasts for this visit, unless another tab stores a later one.
data Refused { text: Text, in_place_of: Text }

var refused = Map<Text, Refused>()

pub fn get(name: Str) -> Text {
  text = stored(name)
  if @refused.get(name) is some(newer) and newer.in_place_of == text { newer.text } else { text }
}

pub fn put(name: Str, text: Str) {
  // The scores have another key, so nothing here can harm them.
  claim before Storage.set(_, key, _) { key.starts_with("dumpling-lines.kept.") }

  if Storage.set(:local, key_for(name), text) {
    _ = @refused.swap_remove(name)
  } else {
    @refused[name] = Refused { text, in_place_of: stored(name) }
  }
}
