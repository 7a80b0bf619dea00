import test_tabs { BrowserTab, css, open_tab, wait }
import ./letters { moves_for }
import ./reader { Painted, Reading, point_from, read_picture }

pub fn open_workshop() -> BrowserTab {
  tab = open_tab("/")
  tab.click("Tie your own")
  tab
}

// Presses Twist for each T and Rotate for each R, and waits for the ropes to come to rest.
pub fn play(tab: BrowserTab, moves: Str) {
  for letter in moves.bytes {
    tab.click(if letter == 'T' { "Twist" } else { "Rotate" })
  }

  wait(1.5s)
}

// Works out the tangle from nothing but the paths on the page, in the order that they're painted.
pub fn drawing(tab: BrowserTab) -> Reading { read_picture(painted_on(tab)) }

pub fn painted_on(tab: BrowserTab) -> List<Painted> {
  List.filled_by(tab.count(css(".ropes > g")), i => {
    coat = ".ropes > g:nth-child({i + 1})"
    Painted {
      rope: tab.count(css("{coat}.jade")),
      path: tab.attribute(css("{coat} > .edge"), "d") else panic("a rope has no path"),
    }
  })
}

pub fn shows(tab: BrowserTab, crossings: Int, top: Int, bottom: Int) -> Bool {
  reading = drawing(tab)
  reading.crossings == crossings and reading.has_fraction(top, bottom)
}

// The carts' names, clockwise from the top left corner.
pub fn corners(tab: BrowserTab) -> List<Str> {
  names = ["jiaozi", "bao", "wonton", "tea"]
  names.sorted_by(name => {
    transform = tab.attribute(css(".cart.{name}"), "transform") else panic("a cart has no place")
    place = point_from((transform.strip_prefix("translate(") else "").cut(')').0)
    place.y.atan2(place.x)
  })
}

// The figures on the ticket, in order.
pub fn figures(tab: BrowserTab) -> List<Text> { tab.texts(css(".ticket dd")) }

pub fn moves_on(tab: BrowserTab) -> Int { figures(tab)[0].to_int() else panic("there's no count") }

pub fn total_on(tab: BrowserTab) -> Text { tab.texts(css(".total")).join("") }

pub fn says_free(tab: BrowserTab) -> Bool { tab.is_visible("The lines are free!") }

// Whether its top and bottom are on the screen. A scroll can stop up to a pixel short.
pub fn is_scrolled_to(tab: BrowserTab, target: Str, height: Int) -> Bool {
  box = tab.bounding_box(target)
  box.y > -1.0 and box.y + box.height < F64(height) + 1.0
}

// Whether all four of its edges are on the screen, exactly.
pub fn is_all_on_screen(tab: BrowserTab, target: Str, width: Int, height: Int) -> Bool {
  box = tab.bounding_box(target)
  box.x >= 0.0
    and box.y >= 0.0
    and box.x + box.width <= F64(width)
    and box.y + box.height <= F64(height)
}

// Dishes are numbered from 1, as they are on the menu.
pub fn choose(tab: BrowserTab, number: Int) {
  tab.click(css(".board li:nth-child({number}) button"))
}

// Stores moves as the page does, from a T for each twist and an R for each rotation.
pub fn plant(tab: BrowserTab, name: Str, start: Str, letters: Str) {
  moves =
    moves_for(letters).map(move => if move == :twist { `"twist"` } else { `"rotate"` }).join(",")
  tab.store(:local, "dumpling-lines.kept.{name}", "\{\"start\":\"{start}\",\"moves\":[{moves}]}")
}
