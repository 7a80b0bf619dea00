import site
import ./curve { Curves }
import ./game
import ./ropes { Ropes }

// Filming a twist takes a few hundred steps of physics, which Wasm does several times faster.
const config = site.Config { wasm: ["site/src/film"] }

view Page() {
  <main>
    <svg viewBox="-500 -500 1000 1000" width="600" role="img" aria-label="The square">
      <Ropes curves={Curves.of(game.frame)}/>
    </svg>
    <button on.click={game.make(:twist)}>"Twist"</button>
    <button on.click={game.make(:rotate)}>"Rotate"</button>
  </main>
}
