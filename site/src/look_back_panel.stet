// The buttons, the list and the sentences for looking back over a round.
import browser
import icons { Icon }
import ./arithmetic { reason_for, title_of }
import ./fraction { Fraction, Move }
import ./game
import ./look_back { LookBack, Way }
import ./looking_back
import ./shown
import ./slips { Entry, total_cost }

pub view LookBackButton() {
  if game.can_look_back {
    <button id="look-back" on.click={game.open_look_back()}>
      <Icon name={icons.history}/>"Look back"
    </button>
  }
}

pub view LookBackPanel(look_back: LookBack) {
  live step = look_back.step()
  live yours = look_back.yours
  live entries: List<Entry> = look_back.listed()

  // At the ends these aren't disabled, since that would take the focus away from them.
  <div class="stepper">
    <button aria-disabled={@step == 0} on.click={looking_back.back()}>
      <Icon name={icons.arrow_left}/>"Back"
    </button>
    <button autofocus aria-disabled={@step == @entries.size} on.click={looking_back.forward()}>
      "Forward"<Icon name={icons.arrow_right}/>
    </button>
  </div>
  <section class="look-back" aria-label="Looking back">
    <p class="comment" role="status">
      {comment_on_step(@step, shown.tangle.fraction, @entries.get(@step))}
    </p>
    <div class="tools">
      <button on.click={game.back_to_game()}>"Back to the game"</button>
      if look_back.can_play_on() {
        <button on.click={game.play_on()}>"Play on from here"</button>
      }
    </div>
    <div class="ways" role="group" aria-label="Which moves">
      for way in Way.all key way {
        <button aria-pressed={way == look_back.way} on.click={looking_back.switch_to(way)}>
          {way.title}
        </button>
      }
    </div>
    <p class="summary">
      {sum_up_slips(@yours)}
      if look_back.lost_at is some(number) {
        " From your move {number} on, the round can't be won with the rope that's left."
      }
    </p>
    <Listing entries={@entries} step={@step}/>
  </section>
}

view Listing(entries: [Entry], step: Int) {
  var pressed: Int? = none
  var list: HTMLElement? = none

  // Only the list is scrolled, since scrolling the page would shift Back and Forward. It holds
  // still under a move that's been pressed. Rows are measured, since a narrow one may wrap.
  task follow_the_step {
    restart on step, entries, @list

    top_row = @list?.query_selector("li:nth-child({max(step - 1, 1)})")?.as<HTMLElement>()
    if @pressed != step and top_row is some(row) { Window.scroll("listing", 0, row.offset_top) }
    @pressed = none
  }

  <ol id="listing" aria-label="Moves" on.mount={@list = element}>
    for i, entry in entries key i {
      <li>
        <button
          class.is_slip={entry.is_slip()}
          aria-current={if i + 1 == step { "step" } else { "false" }}
          on.click={
            @pressed = i + 1
            looking_back.go_to(i + 1)
          }
        >
          <span class="count">"{i + 1}. "</span>
          <span class="made">{title_of(entry.move)}</span>
          <b>" {entry.fraction.label()} "</b>
          if entry.is_slip() {
            <span class="cost"><Icon name={icons.triangle_alert}/>"Slip, costs {entry.cost}"</span>
          }
        </button>
      </li>
    }
  </ol>
}

// `next` is the move that the list goes on with.
fn comment_on_step(step: Int, fraction: Fraction, next: Entry?) -> Text {
  when = if step == 0 { "At the start" } else { "After move {step}" }
  place = "{when}, the fraction is {fraction.label()}"
  if fraction.is_zero() { return "{place}, so the lines are free." }
  entry = next else return "{place}. That's as far as you've gone."
  if not entry.is_slip() {
    return "{place}. Next is {title_of(entry.move)}, the best move here."
  }

  better: Move = if entry.move == :twist { :rotate } else { :twist }
  "{place}. Move {step + 1} was a slip. {title_of(better)} was better, since {reason_for(better, fraction)}."
}

fn sum_up_slips(entries: [Entry]) -> Text {
  slips = entries.count(entry => entry.is_slip())
  if slips == 0 { return "You made no slips." }
  cost = total_cost(entries).with_noun("move", "moves")
  if slips == 1 {
    "You made 1 slip, which cost {cost}."
  } else {
    "You made {slips} slips, which cost {cost} in all."
  }
}
