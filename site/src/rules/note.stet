// A word that's penciled on a machine, and what would become of it from there.
import ./dictionary { Word, is_listed, longest_word }
import ./maze { ends_alike_from_any_stop }
import ./puzzle { Puzzle }

// A ? is a gap, for a letter that the player hasn't worked out yet.
pub type Note = Text
  where 1 <= it.size <= longest_word and every letter in it.bytes { letter is 'a'..='z' | '?' }

pub type Outlook =
  | has_gaps
  | unlisted
  | bursts(scraps: Text)
  | misses(desk: Size, word: Word)
  | delivers(desk: Size)

pub table Mark | spoken: Str {
  tick         | "ticked"
  cross        | "crossed"
}

pub table Outlook.mark(self) -> Mark? {
  :has_gaps    => none
  :delivers(_) => :tick
  else         => :cross
}

// This knows nothing of the logbook, so a filled order's word is ticked like any other.
pub fn outlook_for(puzzle: Puzzle, machine: Size, note: Note) -> Outlook {
  require machine < puzzle.maze.machines.size

  // A note is ticked just when a canister that carried it into this machine would deliver.
  claim (result.mark() == :tick)
    == (Word.of(note) is some(word) and any desk, order in puzzle.orders {
      puzzle.maze.send_from(machine, word).ending == :arrived(desk, order.wanted)
    })

  claim (result.mark() is none) == note.bytes.has('?')

  // What's said to happen to it is what would happen.
  claim match Word.of(note) {
    none => result is :has_gaps | :unlisted
    some(word) => {
      ending = puzzle.maze.send_from(machine, word).ending
      match result {
        :bursts(scraps) => ending == :burst(scraps)
        :misses(desk, got) => ending == :arrived(desk, got) and got != puzzle.orders[desk].wanted
        :delivers(desk) => ending == :arrived(desk, puzzle.orders[desk].wanted)
        else => false
      }
    }
  }

  if note.bytes.has('?') { return :has_gaps }

  word = Word.of(note) else return :unlisted
  match puzzle.maze.send_from(machine, word).ending {
    :burst(scraps) => :bursts(scraps)
    :arrived(desk, got) => if got == puzzle.orders[desk].wanted {
      :delivers(desk)
    } else {
      :misses(desk, got)
    }
  }
}

// A mark never misleads. Wherever a word that's sent gets to, a note of what it has become there is
// ticked if it goes on to fill an order, and crossed if it doesn't.
pub proof fn marks_agree_with_sending(puzzle: Puzzle, word: Word, at: Size, note: Note) {
  spec stops = puzzle.maze.send(word).stops

  require at < stops.size and note == stops[at].word_in

  claim outlook_for(puzzle, stops[at].machine, note).mark()
    == if puzzle.filled_desk(word) is none { :cross } else { :tick }

  ends_alike_from_any_stop(puzzle.maze, word, at)
}
