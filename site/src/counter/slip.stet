// The tracking slip, which tells the story of the latest canister.
import ../game
import ../rules/dictionary { Word }
import ../rules/maze { Stop, Trip }
import ../wording
import ./focus

pub view Slip() {
  <section class="paper slip" tabindex="-1">
    <header>
      <h2>"Tracking slip"</h2>
      if game.is_flying {
        <button
          class="link"
          on.click={
            game.skip_ahead()
            focus.return_to_field(event)
          }
        >
          "Skip ahead"
        </button>
      }
    </header>
    if game.trip is some(trip) {
      <ol>
        <li><small>"you sent"</small><b class="word">{trip.word.upper_ascii()}</b></li>
        for i, stop in game.stops_passed key i { <Entry stop={stop}/> }
      </ol>
    } else {
      <p class="blank">
        "Nothing is in the tubes. Send any word to see where it goes, since a miss costs nothing."
      </p>
    }
    <p role="status" class.delivered={game.is_delivered}>
      if game.landed_trip is some(trip) { {verdict(trip)} }
    </p>
  </section>
}

view Entry(stop: Stop) {
  <li>
    match game.floor.puzzle.maze.machines[stop.machine] {
      :station(change, _) => {
        <small>{wording.plate(change)}</small>
        <b class="word">{stop.text_out.upper_ascii()}</b>
      }
      :junction(question, _, _) => {
        (small, large) = wording.sign(question)
        <small>"{small} {large}"</small>
        <i>
          if question.is_true_of(stop.word_in) { "yes" } else { "no" }
        </i>
      }
    }
  </li>
}

fn verdict(trip: Trip) -> Text {
  if game.is_delivered and trip.ending is :arrived(desk, _) {
    return "{outcome(trip)} {other_answers(desk, trip.word)}"
  }

  outcome(trip)
}

pub fn outcome(trip: Trip) -> Text {
  match trip.ending {
    :burst("") => "Pop! There wasn’t a letter left, so the canister burst."
    :burst(scraps) => "Pop! {scraps.upper_ascii()} isn’t a word here, so the canister burst."
    :arrived(desk, word) => {
      (name, wanted) = (game.clerk(desk).title, game.floor.puzzle.orders[desk].wanted)
      if not game.is_delivered {
        "{name} got {word.upper_ascii()}, but asked for {wanted.upper_ascii()}."
      } else {
        "Delivered! {name} got {word.upper_ascii()}."
      }
    }
  }
}

fn other_answers(desk: Size, sent: Word) -> Text {
  others = game.floor.puzzle.other_answers(desk, sent).map(word => word.upper_ascii())
  match others {
    [] => "No other word would have done."
    [only] => "{only} would have done too."
    [.., last] => "{others[..others.size - 1].join(", ")} or {last} would have done too."
  }
}
