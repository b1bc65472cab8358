// The list of what each desk wants.
import ../game
import ../rules/puzzle { Order }

pub view Orders() {
  <section class="paper orders">
    <h2>"Orders"</h2>
    <ul>
      for desk, order in game.floor.puzzle.orders key desk { <OrderRow desk={desk} order={order}/> }
    </ul>
  </section>
}

view OrderRow(desk: Size, order: Order) {
  filled_by = game.logbook.filled_by(game.floor.puzzle, desk)

  <li class.filled={filled_by is not none}>
    <span class="request">
      "{game.clerk(desk).title} "
      if filled_by is none { "wants " } else { "has " }
      <b class="word">{order.wanted.upper_ascii()}</b>
      if filled_by is some(word) {
        ", from "
        <b class="word">{word.upper_ascii()}</b>
      }
    </span>
  </li>
}
