// The picture of the square.
import ./carts { Carts }
import ./crowd { crowd_along, customer_radius }
import ./customers { Bodies, Hands }
import ./feast { Feast }
import ./game
import ./market { Ground }
import ./ropes { Ropes }
import ./tug

pub view Square() {
  live crowd = crowd_along(game.curves)
  live radius = customer_radius(game.curves)

  <svg class="square" viewBox="-500 -500 1000 1000" role="img" aria-label="The square">
    <Ground/>
    <Bodies crowd={@crowd} radius={@radius} are_happy={game.is_declared_free}/>
    <Ropes curves={game.curves}/>
    <Hands crowd={@crowd} radius={@radius}/>
    if tug.is_taut {
      <Feast dumplings={game.dumplings}/>
    }
    <Carts curves={game.curves} vaulting={game.frame.vaulting}/>
  </svg>
}
