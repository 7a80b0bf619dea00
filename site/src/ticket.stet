// The paper ticket that says which tangle this is, and how it's going.
import ./game
import ./menu { Dish }

pub view Ticket() {
  <section class="ticket" aria-label="Order">
    <header>
      <h2>{game.dish.title}</h2>
      <span>"Order {Int(game.dish) + 1} of {Dish.all.size}"</span>
    </header>
    <p>{game.dish.remark}</p>
    <dl>
      <Figure name="Moves" value={game.round.steps.size}/>
      <Figure name="Fewest possible" value={game.puzzle.par}/>
      <Figure name="Crossings" value={game.tangle.crossings.size}/>
    </dl>
  </section>
}

view Figure(name: Str, value: Int) {
  <div><dt>{name}</dt><dd>"{value}"</dd></div>
}
