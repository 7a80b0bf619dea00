import icons { Icon }
import widgets/dialog
import widgets/shortcuts
import ./keys

pub view HelpButton() {
  var is_open = false

  <button on.click={@is_open = true}><Icon name={icons.circle_question_mark}/>"Help"</button>
  if @is_open {
    <dialog.Dialog class="help" aria-label="How it works" on.close={@is_open = false}>
      <h2 tabindex="-1" autofocus>"How it works"</h2>
      <Explanation/>
      <shortcuts.Sheet class="keys" commands={keys.commands}/>
      <footer class="tools">
        <button class="primary" on.click={@is_open = false}>"Back to the market"</button>
      </footer>
    </dialog.Dialog>
  }
}

view Explanation() {
  <p>
    "Two lines of customers have wound around each other, and nobody will let go of the rope. All that you can move is the carts."
  </p>
  <ul>
    <li>
      <b>"Twist"</b>" swaps the two carts on the right, and the lower one goes over the upper."
    </li>
    <li><b>"Rotate"</b>" sends every cart on to the next corner, clockwise."</li>
  </ul>
  <p>"Use the buttons, or tap a cart: one on the right to twist, or one on the left to rotate."</p>
  <p>
    "Unfinished tangles are kept in this browser, so you can leave one and come back to it. "
    "Only one special is kept: the last surprise, link or home-made puzzle that you made a move in. "
    "While it has moves, “Resume the special” on the menu opens it."
  </p>
  <p>
    <b>"Look back"</b>
    " steps through your moves, marks the slips that cost you extra ones, and shows the shortest way. "
    "Watching is free, and you can play on from any earlier step of your own."
  </p>
  <p>
    <b>"Tie a number"</b>
    ", under “Tie your own”, makes the tangle for a whole number, a fraction or a decimal, such as 4, −3/5 or 2.25. "
    "It replaces your moves there with the fewest that tie it."
  </p>
  <h3>"The secret fraction"</h3>
  <p>
    "John Conway found that every such tangle has a fraction. Two separate lines, running left to right, are 0. "
    "A twist adds 1, and a rotation flips the fraction and changes its sign, so 2/3 becomes −3/2, and 0 becomes 1/0."
  </p>
  <p>
    "No move ever takes a crossing away. But get the fraction back to 0, and however knotted the lines look, they're free. "
    "Do it in the fewest moves for three dumplings, or in up to four more for two."
  </p>
}
