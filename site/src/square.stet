// The picture of the square.
import ./carts { Carts }
import ./crowd { crowd_along, customer_radius }
import ./customers { Bodies, Hands }
import ./feast { Feast }
import ./game
import ./market { Chalk, Ground }
import ./ropes { Ropes }
import ./shown
import ./tangle { Tangle }
import ./tug

pub view Square() {
  live crowd = crowd_along(shown.curves)
  live radius = customer_radius(shown.curves)

  <svg
    id="square"
    class="square"
    viewBox="-500 -500 1000 1000"
    role="img"
    aria-label={description_of(shown.tangle)}
  >
    <Ground/>
    <Chalk/>
    <Bodies crowd={@crowd} radius={@radius} are_happy={shown.is_declared_free}/>
    <Ropes curves={shown.curves}/>
    <Hands crowd={@crowd} radius={@radius}/>
    if tug.is_taut {
      <Feast dumplings={shown.dumplings}/>
    }
    <Carts curves={shown.curves} vaulting={shown.frame.vaulting} on.push={game.make(value)}/>
  </svg>
}

pub fn show_square() { Window.scroll_into_view("square") }

fn description_of(tangle: Tangle) -> Text {
  corners = tangle.corners
  carts = [corners.top_left, corners.top_right, corners.bottom_right, corners.bottom_left]
  names = carts.map(cart => "{cart.line.name} {cart.name}").join(", ")
  crossings = tangle.crossings.size.with_noun("crossing", "crossings")
  "Two ropes with {crossings}. Clockwise from the top left, the carts are {names}."
}
