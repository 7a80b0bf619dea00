// Follows the one special that's kept, for the menu's "Resume the special".
import storage
import ./browser_store
import ./kept
import ./puzzle { Puzzle }

// Every special is kept under this name, so each one takes the place of the last.
pub const name = "special"

// The special that has kept moves, whichever tab made them.
pub var waiting: Puzzle? = look_up()

fn look_up() -> Puzzle? { kept.unfinished_special(browser_store.get(name)) }

pub fn refresh() { @waiting = look_up() }

// This doesn't hear the tab's own changes, so the shelf calls `refresh` after those.
live other_tabs = storage.watch(browser_store.key_for(name), on.outside_change: refresh())
