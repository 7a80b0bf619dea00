// The secret fraction, for a player who asks to see it.
import icons { Icon }
import ./arithmetic { advice_for, sum_for, title_of }
import ./fraction { Fraction, Move }
import ./shown

// The trail shows this many of the latest steps.
const trail_length = 4

var is_open = false

pub fn toggle() { @is_open = not @is_open }

pub view HintButton() {
  <button aria-pressed={@is_open} on.click={toggle()}><Icon name={icons.lightbulb}/>"Hint"</button>
}

pub view Hint() {
  if @is_open {
    <section class="hint" aria-label="The arithmetic">
      <Stacked fraction={shown.tangle.fraction}/>
      <dl>
        for move in [Move.rotate, Move.twist] key move {
          <dt>{title_of(move)}</dt>
          <dd>{sum_for(move, shown.tangle.fraction)}</dd>
        }
      </dl>
      if not shown.round.steps.is_empty() { <Trail/> }
      // Advice is for one fraction, and is put away again when that changes.
      <Advice key={shown.tangle.fraction.label()}/>
    </section>
  } else {
    <p class="secret">
      "Every tangle has a secret fraction, and the lines are free only when it's zero. Ask for a hint to see it."
    </p>
  }
}

view Stacked(fraction: Fraction) {
  <div class="fraction" role="img" aria-label="The fraction is {fraction.label()}">
    if fraction.top < 0 { <span>"−"</span> }
    <span class="stacked">
      <span>"{fraction.top.abs()}"</span>
      if fraction.bottom != 1 { <span class="bottom">"{fraction.bottom}"</span> }
    </span>
  </div>
}

view Trail() {
  live steps = shown.round.steps
  live first = max(@steps.size - trail_length, 0)

  <ol class="trail" aria-label="The latest moves">
    if @first > 0 { <li>"…"</li> }
    for i, step in @steps[@first..] key i {
      <li>{step.before.fraction.label()}</li>
      <li class="step" aria-label={title_of(step.move)}>
        <Icon name={if step.move == :twist { icons.shuffle } else { icons.refresh_cw }}/>
      </li>
    }

    <li>{shown.tangle.fraction.label()}</li>
  </ol>
}

view Advice() {
  var is_wanted = false

  <p class="advice" aria-live="polite" tabindex="-1">
    if @is_wanted or shown.tangle.is_free() {
      {advice_for(shown.tangle)}
    } else {
      "Get it to zero. "
      <button class="link" on.click={@is_wanted = true}>"Which move is best?"</button>
    }
  </p>
}
