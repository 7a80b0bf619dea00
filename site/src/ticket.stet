// The paper ticket that says which tangle this is, and how it's going.
import ./game
import ./link
import ./menu { Dish }

pub view Ticket() {
  <section class="ticket" aria-label="Order">
    match game.order {
      :dish(dish) => {
        <Heading title={dish.title} note="Order {Int(dish) + 1} of {Dish.all.size}"/>
        <p>{dish.remark}</p>
      }
      :special(_) => {
        <Heading title="Tonight's special" note="Off the menu"/>
        <p>
          "This tangle has an address of its own, so a friend can try the same one. "
          <button class="link" on.click={link.copy_link()}>"Copy the link"</button>
        </p>
      }
    }
    <dl>
      <Figure name="Moves" value={game.round.steps.size}/>
      <Figure name="Fewest possible" value={game.puzzle.par}/>
      <Figure name="Crossings" value={game.tangle.crossings.size}/>
    </dl>
  </section>
}

view Heading(title: Str, note: Str) {
  <header><h2>{title}</h2><span>{note}</span></header>
}

view Figure(name: Str, value: Int) {
  <div><dt>{name}</dt><dd>"{value}"</dd></div>
}
