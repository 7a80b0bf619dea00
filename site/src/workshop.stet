// What's offered while the player is tying a tangle of their own.
import ./game
import ./puzzle { Puzzle }
import ./shown
import ./verdict { PullButton, about_the_ropes }

pub view Workshop() {
  live puzzle = Puzzle.tied_by(shown.round.moves())

  <section class="workshop tools" aria-label="Your tangle">
    if @puzzle is some(puzzle) {
      <p>"It would take {puzzle.par.with_noun("move", "moves")} to undo."</p>
      <button on.click={game.serve(:special(puzzle))}>"Make it a puzzle"</button>
    } else if not shown.tangle.is_free() {
      <p>"There isn't enough rope left for the shortest way to undo this."</p>
    } else if shown.tangle.crossings.is_empty() {
      <p>"The lines are free."</p>
    } else if shown.is_declared_free {
      <p>"The lines are free. {about_the_ropes()}"</p>
      <PullButton/>
    }
  </section>
}
