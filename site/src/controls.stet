// The buttons for playing.
import icons { Icon }
import ./arithmetic { title_of }
import ./fraction { Move }
import ./game
import ./looking_back
import ./shown
import ./tangle { most_crossings }

table effect_of(move: Move) -> Str {
  :twist  => "Swap the two carts on the right"
  :rotate => "Send all four carts clockwise"
}

pub view MoveButtons() {
  <div class="moves">
    for move in [Move.rotate, Move.twist] key move {
      <button
        class="move {move.name}"
        aria-label={title_of(move)}
        disabled={not game.can_make(move)}
        on.click={game.make(move)}
      >
        <Emblem move={move}/>
        <b>{title_of(move)}</b>
        <small>{effect_of(move)}</small>
      </button>
    }
  </div>
  if not shown.tangle.allows(:twist) and game.can_make(:rotate) {
    <p class="notice" role="alert">
      "The ropes have run out at {most_crossings} crossings."
      if shown.round.steps.any(step => step.move == :twist) {
        " To twist again, undo a twist or start over."
      }
    </p>
  }
}

// It hangs at the top of the screen, where it shifts nothing, and is seen on a phone too.
pub view LostNotice() {
  <div class="lost" aria-live="polite">
    if game.is_lost and not looking_back.is_open {
      <p class="notice">
        "This round can't be won with the rope that's left. Use Undo, or Look back to see why."
      </p>
    }
  </div>
}

view Emblem(move: Move) {
  <svg viewBox="0 0 40 40" aria-hidden="true">
    match move {
      :twist => <path d="M4 32C22 32 16 9 35 9M30 3l6 6l-6 6M4 8C10 8 13 10 15 14M24 26C26 29 29 31 35 31M30 25l6 6l-6 6"/>
      :rotate => <path d="M6 17A14.5 14.5 0 0 1 32 12M33 4v9h-9M34 23A14.5 14.5 0 0 1 8 28M7 36v-9h9"/>
    }
  </svg>
}

pub view Tools(children: view()) {
  <div class="tools">
    <button disabled={not game.can_undo} on.click={game.undo()}>
      <Icon name={icons.undo_2}/>"Undo"
    </button>
    <button disabled={not game.can_start_over} on.click={game.start_over()}>
      <Icon name={icons.skip_back}/>"Start over"
    </button>
    children()
  </div>
}
