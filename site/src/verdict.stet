// What a player is told once the fraction is zero.
import ./dumplings { Dumplings }
import ./game

pub view Verdict() {
  live moves = game.round.steps.size

  <section class="verdict" aria-label="Result">
    <header>
      <h2>"The lines are free!"</h2>
      <Dumplings earned={game.puzzle.dumplings_for(@moves)}/>
    </header>
    <p>{comment_on(@moves, game.puzzle.par)}</p>
    <div class="tools">
      if game.dish.next() is some(next) {
        <button on.click={game.serve(next)}>"Next order"</button>
      }
    </div>
  </section>
}

fn comment_on(moves: Int, par: Int) -> Text {
  taken = moves.with_noun("move", "moves")
  if moves == par {
    "It took {taken}, and can't be done in fewer."
  } else {
    "It took {taken}, but can be done in {par}."
  }
}
