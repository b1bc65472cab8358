// All that a player has penciled: a notepad for each machine that they've written on.
import json { Json }
import ./building/shift { Shift }
import ./rules/note { Note }
import ./rules/notepad { Notepad }

pub type Notebook { notepads: Map<Text, Map<Size, Notepad>> = Map() }

pub Notebook is Json

pub fn Notebook.new() -> Notebook { Notebook {} }

pub fn Notebook.notes_on(self, shift: Shift, machine: Size) -> List<Note> {
  @notepads.get(shift.name())?.get(machine)?.notes else []
}

// Returns false if the machine has no room for the note.
pub fn Notebook.write(edit self, shift: Shift, machine: Size, note: Note) -> Bool {
  spec was = old @notes_on(shift, machine)
  claim result == (was.has(note) or was.size < 4)
  claim @notes_on(shift, machine)
    == if result { [note] + was.filter(other => other != note) } else { was }
  claim differs_only_on(shift, machine, old self, self)

  @notepads.get_or_insert(shift.name(), Map()).get_or_insert(machine, Notepad()).write(note)
}

pub fn Notebook.erase(edit self, shift: Shift, machine: Size, note: Note) {
  claim @notes_on(shift, machine) == (old @notes_on(shift, machine)).filter(other => other != note)
  claim differs_only_on(shift, machine, old self, self)

  @notepads.get_or_insert(shift.name(), Map()).get_or_insert(machine, Notepad()).erase(note)
}

// Each floor and night keeps its own notes, and so does each of its machines.
spec fn differs_only_on(shift: Shift, machine: Size, was: Notebook, now: Notebook) -> Bool {
  every other_shift: Shift {
    every other_machine: Size {
      (other_shift == shift and other_machine == machine)
        or now.notes_on(other_shift, other_machine) == was.notes_on(other_shift, other_machine)
    }
  }
}

test "notes are saved by floor or night, and by machine" {
  var notebook = Notebook()
  expect notebook.write(:day(1), 1, "rats") and notebook.write(:day(1), 1, "?ats")
  expect notebook.write(:night(1), 2, "rats") and notebook.write(:night(1), 2, "tube")
  notebook.erase(:night(1), 2, "rats")
  expect json.encode(notebook)
    == `{"notepads":{"Floor 1":[[1,{"notes":["?ats","rats"]}]],"Night 1":[[2,{"notes":["tube"]}]]}}`
}
