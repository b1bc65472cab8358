// The notes on one machine, newest first.
import json { Json }
import ./note { Note }

pub const most_notes = 4

pub type Notepad { pub readonly notes: List<Note> = [] }
  claim @notes.size <= most_notes
  // allow(slow-guard): there are four notes at most.
  claim every later in 0..@notes.size {
    every earlier in 0..later { @notes[earlier] != @notes[later] }
  }

pub Notepad is Json

pub fn Notepad.new() -> Notepad { Notepad {} }

// Returns false if there's no room for the note.
pub fn Notepad.write(edit self, note: Note) -> Bool {
  // Only a fifth note is refused. One that's there already just becomes the newest.
  claim result == (old @notes.has(note) or old @notes.size < 4)
  claim @notes
    == if result { [note] + (old @notes).filter(other => other != note) } else { old @notes }

  // Writing never pushes a note off the pad.
  claim every other in old @notes { @notes.has(other) }

  others = @notes.filter(other => other != note)
  if others.size == most_notes { return false }
  @notes = [note] + others
  true
}

pub fn Notepad.erase(edit self, note: Note) {
  claim @notes == (old @notes).filter(other => other != note)

  @notes.retain(other => other != note)
}

test "a pad keeps four notes, newest first, and takes a fifth once one is erased" {
  var pad = Notepad()
  for note in ["hare", "share", "trip", "a"] { expect pad.write(note) }
  expect not pad.write("ball") and pad.notes == ["a", "trip", "share", "hare"]
  expect pad.write("hare") and pad.notes == ["hare", "a", "trip", "share"]
  pad.erase("trip")
  expect pad.write("ball") and pad.notes == ["ball", "hare", "a", "share"]
}
