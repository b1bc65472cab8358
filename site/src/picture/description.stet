// The picture in words, for someone who can't see it.
import ../game
import ../pencil { Checked }
import ../rules/maze { Machine, Place }
import ../wording

pub view Description() {
  <section class="sr-only" aria-label="The tubes, in words">
    <p>"Every canister starts at machine 1."</p>
    <ul>
      for i, machine in game.floor.puzzle.maze.machines key i {
        <li id="about-machine-{i}">
          "Machine {i + 1} {described(machine)}{listed(pencil.notes[i])}"
        </li>
      }
    </ul>
  </section>
}

fn described(machine: Machine) -> Text {
  match machine {
    :station(_, next) => wording.rule(machine, ending: ", and leads to {named(next)}.")
    :junction(_, yes, no) =>
      "{wording.rule(machine)} Yes leads to {named(yes)}, and no to {named(no)}."
  }
}

fn listed(notes: [Checked]) -> Text {
  if notes.is_empty() { return "" }

  entries = notes.map(checked => match checked.outlook.mark() {
    some(mark) => "{checked.note.upper_ascii()}, {mark.spoken}"
    none => checked.note.upper_ascii()
  })

  " Notes, newest first: {entries.join("; ")}."
}

fn named(place: Place) -> Text {
  match place {
    :machine(index) => "machine {index + 1}"
    :desk(desk) => game.clerk(desk).title
  }
}
