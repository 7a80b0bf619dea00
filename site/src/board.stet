// The menu board, from which any order can be chosen.
import icons { Icon }
import ./dumplings { Dumplings }
import ./game
import ./help { HelpButton }
import ./kept_special
import ./menu { Dish }

pub view Board() {
  <section class="board" aria-label="Menu">
    <header>
      <h2>"Tonight's menu"</h2>
      <span class="total">"{game.scores.total()} of {3 * Dish.all.size} dumplings"</span>
    </header>
    <ol>
      for dish in Dish.all key dish {
        <li>
          <button
            aria-label="{dish.title}, {game.scores.dumplings(dish)} of 3 dumplings"
            aria-pressed={game.order == :dish(dish)}
            on.click={game.serve(:dish(dish))}
          >
            "{Int(dish) + 1}"
            <Dumplings earned={game.scores.dumplings(dish)}/>
          </button>
        </li>
      }
    </ol>
    <div class="tools">
      <button on.click={game.serve_surprise()}><Icon name={icons.dices}/>"Surprise me"</button>
      <button aria-pressed={game.order == :workshop} on.click={game.serve(:workshop)}>
        <Icon name={icons.chef_hat}/>"Tie your own"
      </button>
      <HelpButton/>
      if kept_special.waiting is not none {
        <button on.click={game.resume_special()}>
          <Icon name={icons.play}/>"Resume the special"
        </button>
      }
    </div>
  </section>
}
