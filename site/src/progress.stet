// Keeps the saved game in the browser.
import storage
import ./building/shift { Posting, Shift, day_shifts }
import ./rules/logbook { Logbook }
import ./saved_game { Move, Progress }

live saved = storage.slot("meddling-tubes", Progress())

pub fn logbook_for(shift: Shift) -> Logbook { @saved.value.logbook_for(shift) }

// Every move is saved here, and is played on the newest save, which another tab may have written.
pub fn record(posting: Posting, move: Move) {
  claim Progress.play called

  @saved.change(it => it.play(posting, move))
}

pub fn erase() { @saved.set(Progress()) }

// A night takes a while to generate, so this looks only at whether anything was sent on it.
pub fn first_untried_night() -> Shift {
  var shift = Shift.night(1)
  while not logbook_for(shift).sent.is_empty() { shift = shift.next() else break }
  shift
}

pub fn first_unfinished() -> Shift {
  day_shifts()
      .first_where(shift => logbook_for(shift).first_open_desk(shift.floor().puzzle) is not none)
    else first_untried_night()
}
