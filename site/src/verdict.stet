// What a player is told once the fraction is zero.
import ./dumplings { Dumplings }
import ./game
import ./play { Win }
import ./shown
import ./square { show_square }
import ./tug

pub view Verdict(win: Win, par: Int) {
  // On a small screen, giving its button the focus scrolls the free lines out of sight.
  task keep_square_in_sight { show_square() }

  <section class="verdict" aria-label="Result">
    <header>
      <h2>"The lines are free!"</h2>
      <Dumplings earned={shown.dumplings}/>
    </header>
    <p role="status">
      <span>{comment_on(win.moves, par)}</span>
      " "
      <span class="ropes-now">{about_the_ropes()}</span>
    </p>
    <div class="tools">
      <PullButton takes_focus={true}/>
      <NextButton/>
    </div>
  </section>
}

pub view PullButton(takes_focus: Bool = false) {
  <button
    autofocus={takes_focus}
    class.primary={not tug.is_pulling}
    disabled={tug.has_snagged}
    on.click={
      if tug.is_pulling { tug.let_go() } else { game.pull_tight() }
      show_square()
    }
  >
    if tug.is_pulling { "Put them back" } else { "Pull them tight" }
  </button>
}

view NextButton() {
  if game.order is :dish(dish) and dish.next() is some(next) {
    <button class.primary={tug.is_pulling} on.click={game.serve(:dish(next))}>"Next order"</button>
  } else {
    <button class.primary={tug.is_pulling} on.click={game.serve_surprise()}>
      "Try a surprise"
    </button>
  }
}

pub fn about_the_ropes() -> Text {
  if tug.has_snagged {
    return "This one jams when it's pulled, and would have to be picked apart by hand."
  }

  if tug.is_taut { return "Every crossing has slid away." }
  "They may look knotted, but their fraction is zero."
}

fn comment_on(moves: Int, par: Int) -> Text {
  taken = moves.with_noun("move", "moves")
  if moves == par {
    "It took {taken}, and can't be done in fewer."
  } else {
    "It took {taken}, but can be done in {par}."
  }
}
