// The paper ticket that says which tangle this is, and how it's going.
import ./game
import ./link
import ./menu { Dish }
import ./shown

pub view Ticket() {
  <section class="ticket" aria-label="Order">
    match game.order {
      :dish(dish) => {
        <Heading title={dish.title} note="Order {Int(dish) + 1} of {Dish.all.size}"/>
        <p>{dish.remark}</p>
      }
      :special(_) => {
        <Heading title="Tonight's special" note="Off the menu"/>
        <p>
          "This puzzle has its own address, so a friend can try it from the start. "
          <button class="link" on.click={link.copy_link()}>"Copy the link"</button>
        </p>
      }
      :workshop => {
        <Heading title="Your own recipe" note="Off the menu"/>
        <p>"Tangle the lines however you like, and then make a puzzle of them for a friend."</p>
      }
    }
    <dl>
      <Figure name="Moves" value={shown.round.steps.size}/>
      if game.puzzle is some(puzzle) { <Figure name="Fewest possible" value={puzzle.par}/> }
      <Figure name="Crossings" value={shown.tangle.crossings.size}/>
    </dl>
  </section>
}

view Heading(title: Str, note: Str) {
  <header><h2>{title}</h2><span>{note}</span></header>
}

view Figure(name: Str, value: Int) {
  <div><dt>{name}</dt><dd>"{value}"</dd></div>
}
