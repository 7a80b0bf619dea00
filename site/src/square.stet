// The picture of the square.
import ./carts { Carts }
import ./game
import ./market { Ground }
import ./ropes { Ropes }

pub view Square() {
  <svg class="square" viewBox="-500 -500 1000 1000" role="img" aria-label="The square">
    <Ground/>
    <Ropes curves={game.curves}/>
    <Carts curves={game.curves} vaulting={game.frame.vaulting}/>
  </svg>
}
