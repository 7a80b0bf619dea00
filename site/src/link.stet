// A special is kept in the page's address, so that it lasts through a reload and can be shared.
import browser
import router
import widgets/toasts
import ./order { Order }
import ./puzzle { Puzzle }

pub fn has_link() -> Bool { router.query("tangle") is not none }
pub fn linked_order() -> Order? { :special(try Puzzle.read(try router.query("tangle"))) }

task warn_of_a_bad_link {
  if has_link() and linked_order() is none {
    toasts.show(
      "That link isn't a tangle that can be played, so here's one from the menu.",
      kind: :warning,
    )
  }
}

pub fn show_in_address(order: Order) {
  if order is :special(puzzle) {
    router.replace("?tangle={puzzle.word()}")
  } else if has_link() {
    router.replace("?")
  }
}

pub action copy_link() {
  skip if running

  if await Clipboard.write(window.location.href) {
    toasts.show("The link is copied. Send it to a friend.", kind: :success)
  } else {
    toasts.show("The link couldn't be copied, but it's in the address bar.", kind: :warning)
  }
}
