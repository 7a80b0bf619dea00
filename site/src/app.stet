import ./curve { Curves }
import ./game
import ./ropes { Ropes }

view Page() {
  <main>
    <svg viewBox="-500 -500 1000 1000" width="600" role="img" aria-label="The square">
      <Ropes curves={Curves.of(game.frame)}/>
    </svg>
    <button on.click={game.make(:twist)}>"Twist"</button>
    <button on.click={game.make(:rotate)}>"Rotate"</button>
  </main>
}
