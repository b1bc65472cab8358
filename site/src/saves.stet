// Keeps the saved game and the notes in the browser.
import storage
import ./building/shift { Posting, Shift, day_shifts }
import ./rules/logbook { Logbook }
import ./rules/note { Note }
import ./saved_game { Move, Progress }
import ./saved_notes { Notebook }

live saved = storage.slot("meddling-tubes", Progress())

// The notes are kept apart, so that saving one can't undo a move that another tab is saving.
live saved_notes = storage.slot("meddling-tubes-notes", Notebook())

pub fn logbook_for(shift: Shift) -> Logbook { @saved.value.logbook_for(shift) }

// Every move is saved here, and is played on the newest save, which another tab may have written.
pub fn record(posting: Posting, move: Move) {
  claim Progress.play called

  @saved.change(it => it.play(posting, move))
}

pub fn notes_on(shift: Shift, machine: Size) -> List<Note> {
  @saved_notes.value.notes_on(shift, machine)
}

// Returns false if the machine has no room for the note.
pub fn write_note(shift: Shift, machine: Size, note: Note) -> Bool {
  claim Notebook.write called

  @saved_notes.change(it => it.write(shift, machine, note))
}

pub fn erase_note(shift: Shift, machine: Size, note: Note) {
  claim Notebook.erase called

  @saved_notes.change(it => it.erase(shift, machine, note))
}

pub fn erase_everything() {
  @saved.set(Progress())
  @saved_notes.set(Notebook())
}

pub fn next_night() -> Shift { @saved.value.next_night() }

pub fn opening_shift() -> Shift {
  day_shifts().first_where(shift => not @saved.value.is_finished(shift)) else next_night()
}
