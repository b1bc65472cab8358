// What's said of a canister once it has landed. The slip has it in full, and the ticker in short.
import ../game
import ../rules/dictionary { Word }
import ../rules/maze { Trip }

pub fn in_full(trip: Trip) -> Text {
  if game.is_delivered and trip.ending is :arrived(desk, _) {
    return "{in_short(trip)} {other_answers(desk, trip.word)}"
  }

  in_short(trip)
}

pub fn in_short(trip: Trip) -> Text {
  match trip.ending {
    :burst("") => "Pop! There wasn’t a letter left, so the canister burst."
    :burst(scraps) => "Pop! {scraps.upper_ascii()} isn’t a word here, so the canister burst."
    :arrived(desk, word) => {
      (name, wanted) = (game.clerk(desk).title, game.floor.puzzle.orders[desk].wanted)
      if not game.is_delivered {
        "{name} got {word.upper_ascii()}, but asked for {wanted.upper_ascii()}."
      } else {
        "Delivered! {name} got {word.upper_ascii()}."
      }
    }
  }
}

fn other_answers(desk: Size, sent: Word) -> Text {
  others = game.floor.puzzle.other_answers(desk, sent).map(word => word.upper_ascii())
  match others {
    [] => "No other word would have done."
    [only] => "{only} would have done too."
    [.., last] => "{others[..others.size - 1].join(", ")} or {last} would have done too."
  }
}
