// The workshop's box for tying a tangle by its number.
import ./game
import ./recipe { Refusal }
import ./shown
import ./square { show_square }
import ./tangle { most_crossings }

pub view NumberBox() {
  var text = ""
  var refusal: Refusal? = none

  // The box was emptied by tying its number, and nothing has been typed since.
  var is_tied = false

  task forget_refusal {
    restart on shown.tangle

    @refusal = none
  }

  fn tie() {
    if @is_tied { return }
    @refusal = game.tie(@text)
    if @refusal is none {
      @text = ""
      @is_tied = true
      show_square()
    } else {
      Window.scroll_into_view("refusal")
    }
  }

  <form class="number-box" on.submit={tie()}>
    <div class="tools">
      <label for="number">"Tie a number"</label>
      // It has no inputmode, since a phone's number pads can lack the minus or the slash.
      <input
        id="number"
        placeholder="such as 3/5"
        autocomplete="off"
        autocapitalize="off"
        spellcheck="false"
        aria-invalid={@refusal is not none}
        aria-describedby={if @refusal is none { none } else { "refusal" }}
        value={edit @text}
        on.input={
          @refusal = none
          @is_tied = false
        }
      />
      <button>"Tie it"</button>
    </div>
    if @refusal is some(refusal) {
      <p id="refusal" class="notice" role="alert">{message_for(refusal)}</p>
    }
  </form>
}

fn message_for(refusal: Refusal) -> Text {
  match refusal {
    :not_a_number => "Type a whole number, a fraction or a decimal, such as 4, −3/5 or 2.25."
    :not_enough_rope =>
      "There isn't enough rope. That number needs more than {most_crossings} crossings."
  }
}
