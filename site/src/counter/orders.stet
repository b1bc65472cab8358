// The list of what each desk wants.
import ../focus
import ../game
import ../rules/logbook { most_stars }
import ../rules/puzzle { Order }
import ./stars { Stars }

pub view Orders() {
  <section class="paper orders" tabindex="-1">
    <h2>"Orders"</h2>
    <ul>
      for desk, order in game.floor.puzzle.orders key desk { <OrderRow desk={desk} order={order}/> }
    </ul>
  </section>
}

view OrderRow(desk: Size, order: Order) {
  filled_by = game.logbook.filled_by(game.floor.puzzle, desk)
  hints = game.logbook.hints(desk)

  <li class.filled={filled_by is not none}>
    <div class="particulars">
      <span class="request">
        "{game.clerk(desk).title} "
        if filled_by is none { "wants " } else { "has " }
        <b class="word">{order.wanted.upper_ascii()}</b>
        if filled_by is some(word) {
          ", from "
          <b class="word">{word.upper_ascii()}</b>
        }
      </span>
      if filled_by is none and hints > 0 {
        <span class="hint" role="status">
          "Try " <b class="word">{partly_shown(order.sample, hints)}</b>
        </span>
      }
    </div>
    if filled_by is none {
      if hints > 0 { <RouteButton desk={desk}/> }
      <HintButton desk={desk} is_spent={hints == most_stars}/>
    } else {
      <Stars lit={game.logbook.stars(game.floor.puzzle, desk)} out_of={most_stars}/>
    }
  </li>
}

view RouteButton(desk: Size) {
  <button
    class="small"
    aria-label="Route for {game.clerk(desk).title}"
    aria-pressed={game.marked_desk == desk}
    data-tip="Mark this order’s route on the tubes. It’s free."
    on.click={
      game.choose_route(desk)
      focus.return_to_field(event)
    }
  >
    "Route"
  </button>
}

view HintButton(desk: Size, is_spent: Bool) {
  <button
    class="small"
    aria-label="Hint for {game.clerk(desk).title}"
    data-tip="Each hint costs one of this order’s {most_stars} stars."
    disabled={game.is_flying or is_spent}
    on.mousedown={focus.keep_off_button(event)}
    on.click={
      game.press_hint(desk, event.time_stamp)
      focus.return_to_field(event)
    }
  >
    "Hint"
  </button>
}

// The first hint shows one letter, the second shows over half, and the third shows them all.
fn partly_shown(word: Str, hints: Int) -> Text {
  shown = match hints {
    1 => 1
    2 => word.size / 2 + 1
    else => word.size
  }

  word.first_bytes(shown).upper_ascii() + " _".repeat(word.size - shown)
}

expect partly_shown("rip", 2) == "RI _" and partly_shown("frozen", 2) == "FROZ _ _"
