// The notes on this floor's machines, and the chosen machine, whose notepad is open.
import ./building/shift { Shift }
import ./game
import ./rules/note { Note, Outlook, outlook_for }
import ./saves

pub data Checked { key note: Note, outlook: Outlook }

// Each machine's notes are at its index. Only the words are saved, so a mark is never out of date.
pub live notes = List.filled_by(game.floor.puzzle.maze.machines.size, machine => checked(machine))

fn checked(machine: Size) -> List<Checked> {
  saves.notes_on(game.shift, machine)
    .map(note => Checked { note, outlook: outlook_for(game.floor.puzzle, machine, note) })
}

data Choice { shift: Shift, machine: Size }

var choice: Choice? = none
pub live chosen_machine = if @choice?.shift == game.shift { @choice?.machine } else { none }

pub fn choose_machine(machine: Size) { @choice = Choice { shift: game.shift, machine } }

pub fn forget_choice() { @choice = none }

task forget_choice_on_leaving {
  restart on game.shift

  forget_choice()
}

pub fn Checked.sentence(self) -> Text? {
  (word, orders) = (@note.upper_ascii(), game.floor.puzzle.orders)
  match @outlook {
    :has_gaps => none
    :unlisted => "{word} isn’t a word here."
    :bursts("") => "From here, {word} bursts with no letters left."
    :bursts(scraps) => "From here, {word} bursts as {scraps.upper_ascii()}."
    :misses(desk, got) => "From here, {word} reaches {game.clerk(desk).title} as {got.upper_ascii()}, not {orders[desk].wanted.upper_ascii()}."
    :delivers(desk) =>
      "From here, {word} reaches {game.clerk(desk).title} as {orders[desk].wanted.upper_ascii()}."
  }
}
