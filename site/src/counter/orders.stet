// The list of what each desk wants.
import ../game
import ../rules/logbook { most_stars }
import ../rules/puzzle { Order }
import ./stars { Stars }

pub view Orders() {
  <section class="paper orders">
    <h2>"Orders"</h2>
    <ul>
      for desk, order in game.floor.puzzle.orders key desk { <OrderRow desk={desk} order={order}/> }
    </ul>
  </section>
}

view OrderRow(desk: Size, order: Order) {
  filled_by = game.logbook.filled_by(game.floor.puzzle, desk)

  <li class.filled={filled_by is not none}>
    <span class="request">
      "{game.clerk(desk).title} "
      if filled_by is none { "wants " } else { "has " }
      <b class="word">{order.wanted.upper_ascii()}</b>
      if filled_by is some(word) {
        ", from "
        <b class="word">{word.upper_ascii()}</b>
      }
    </span>
    if filled_by is none {
      <Hint desk={desk} sample={order.sample}/>
    } else {
      <Stars lit={game.logbook.stars(game.floor.puzzle, desk)} out_of={most_stars}/>
    }
  </li>
}

view Hint(desk: Size, sample: Str) {
  taken = game.logbook.hints(desk)

  if taken > 0 {
    <span class="hint" role="status">"Try " <b class="word">{partly_shown(sample, taken)}</b></span>
  }
  <button
    class="small"
    aria-label="Hint for {game.clerk(desk).title}"
    data-tip="Each hint costs one of this order’s {most_stars} stars."
    disabled={game.is_flying or taken == most_stars}
    on.click={game.press_hint(desk, event.time_stamp)}
  >
    "Hint"
  </button>
}

// The first hint shows one letter, the second shows over half, and the third shows them all.
fn partly_shown(word: Str, hints: Int) -> Text {
  shown = match hints {
    1 => 1
    2 => word.size / 2 + 1
    else => word.size
  }

  word.first_bytes(shown).upper_ascii() + " _".repeat(word.size - shown)
}

expect partly_shown("rip", 2) == "RI _" and partly_shown("frozen", 2) == "FROZ _ _"
