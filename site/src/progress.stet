// Keeps the saved game in the browser.
import storage
import ./building/shift { Posting, Shift, day_shifts }
import ./rules/logbook { Logbook }
import ./saved_game { Move, Progress }

live saved = storage.slot("meddling-tubes", Progress())

pub fn logbook_for(shift: Shift) -> Logbook { @saved.value.logbook_for(shift) }

// Every move is saved here, and is played on the newest save, which another tab may have written.
pub fn record(posting: Posting, move: Move) {
  claim Progress.play called

  @saved.change(it => it.play(posting, move))
}

pub fn erase() { @saved.set(Progress()) }

pub fn next_night() -> Shift { @saved.value.next_night() }

pub fn opening_shift() -> Shift {
  day_shifts().first_where(shift => not @saved.value.is_finished(shift)) else next_night()
}
