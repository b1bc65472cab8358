// What's saved in the browser: a logbook for each shift that's been played.
import json { Json }
import storage
import ./building/shift { Shift, day_shifts }
import ./rules/dictionary { Word }
import ./rules/logbook { Logbook }
import ./rules/puzzle { Puzzle }

data Progress { logbooks: Map<Text, Logbook> = Map() }
Progress is Json

live saved = storage.slot("meddling-tubes", Progress {})

pub fn logbook_for(shift: Shift) -> Logbook {
  @saved.value.logbooks.get(shift.name()) else Logbook()
}

pub fn note_sent(shift: Shift, word: Word) {
  @saved.change(it => it.logbooks.get_or_insert(shift.name(), Logbook()).note_sent(word))
}

pub fn take_hint(shift: Shift, puzzle: Puzzle, desk: Size) {
  @saved.change(it => it.logbooks.get_or_insert(shift.name(), Logbook()).take_hint(puzzle, desk))
}

pub fn erase() { @saved.set(Progress {}) }

// A night takes a while to generate, so this looks only at whether anything was sent on it.
pub fn first_untried_night() -> Shift {
  var shift = Shift.night(1)
  while not logbook_for(shift).sent.is_empty() { shift = shift.next() else break }
  shift
}

pub fn first_unfinished() -> Shift {
  day_shifts()
      .first_where(shift => logbook_for(shift).first_open_desk(shift.floor().puzzle) is not none)
    else first_untried_night()
}
