// On a phone the field can hide the desks and the slip, so this repeats what they say next to it.
// It's empty during a flight, which needs the room, and a screen reader skips it.
import ../game
import ./verdict

pub view Ticker() {
  if game.trip is none {
    <p class="goals" aria-hidden="true">
      "Wanted:"
      for desk, order in game.floor.puzzle.orders key desk {
        <b class="word" class.delivered={game.logbook.is_filled(game.floor.puzzle, desk)}>
          {order.wanted.upper_ascii()}
        </b>
      }
    </p>
  } else if game.landed_trip is some(trip) {
    <p class="outcome" class.delivered={game.is_delivered} aria-hidden="true">
      {verdict.in_short(trip)}
    </p>
  }
}
