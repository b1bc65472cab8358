// The tracking slip, which tells the story of the latest canister.
import ../focus
import ../game
import ../rules/maze { Stop }
import ../wording
import ./verdict

pub view Slip() {
  <section class="paper slip" tabindex="-1">
    <header>
      <h2>"Tracking slip"</h2>
      if game.is_flying {
        <button
          class="link"
          on.click={
            game.skip_ahead()
            focus.return_to_field(event)
          }
        >
          "Skip ahead"
        </button>
      }
    </header>
    if game.trip is some(trip) {
      <ol>
        <li><small>"you sent"</small><b class="word">{trip.word.upper_ascii()}</b></li>
        for i, stop in game.stops_passed key i { <Entry stop={stop}/> }
      </ol>
    } else {
      <p class="blank">
        "Nothing is in the tubes. Send any word to see where it goes, since a miss costs nothing."
      </p>
    }
    <p role="status" class.delivered={game.is_delivered}>
      if game.landed_trip is some(trip) { {verdict.in_full(trip)} }
    </p>
  </section>
}

view Entry(stop: Stop) {
  <li>
    match game.floor.puzzle.maze.machines[stop.machine] {
      :station(change, _) => {
        <small>{wording.plate(change)}</small>
        <b class="word">{stop.text_out.upper_ascii()}</b>
      }
      :junction(question, _, _) => {
        (small, large) = wording.sign(question)
        <small>"{small} {large}"</small>
        <i>
          if question.is_true_of(stop.word_in) { "yes" } else { "no" }
        </i>
      }
    }
  </li>
}
