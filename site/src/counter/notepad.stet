// The chosen machine's notepad.
import icons { Icon }
import ../game
import ../ids
import ../lookup { Lookup }
import ../page_layout
import ../pencil { Checked }
import ../rules/dictionary { Word }
import ../rules/maze { Place, entrance }
import ../rules/note { Note }
import ../rules/notepad { most_notes }
import ../saves
import ../wording
import ./typing { read_note }

pub view NotepadPanel(machine: Size, on.write, on.send: Word, on.close) {
  var typed = ""
  var complaint: Text? = none
  var looked_up: Note? = none

  // Only a note that has just been written here is read aloud. Typing the next one clears this, so
  // that the same note is read again if it's written again.
  var written: Note? = none
  live announced = pencil.notes[machine].first_where(checked => checked.note == @written)

  fn write() {
    match read_note(@typed) {
      :refused(reason) => @complaint = reason
      :note(note) => if saves.write_note(game.shift, machine, note) {
        @typed = ""
        @complaint = none
        @written = note
        on.write()
      } else {
        @complaint = "A machine keeps {most_notes} notes. Erase one first."
      }
    }
  }

  fn erase(note: Note) {
    saves.erase_note(game.shift, machine, note)
    clear_messages()
  }

  fn clear_messages() {
    @complaint = none
    @written = none
  }

  <section
    class="paper notepad"
    id={ids.notepad}
    tabindex="-1"
    aria-label="Notepad for machine {machine + 1}"
  >
    <header>
      <p id="rule">
        <b>"Machine {machine + 1}"</b>
        " {wording.rule(game.floor.puzzle.maze.machines[machine])}"
      </p>
      <button class="ghost icon" aria-label="Close" on.click={on.close()}>
        <Icon name={icons.x}/>
      </button>
    </header>
    <form on.submit={write()}>
      <label for={ids.note_field} class.sr-only={page_layout.is_sideways and game.is_flying}>
        "Word going in"
      </label>
      <input
        id={ids.note_field}
        value={edit @typed}
        on.input={clear_messages()}
        aria-invalid={@complaint is not none}
        aria-describedby="rule note-complaint"
        autocomplete="off"
        autocapitalize="characters"
        spellcheck="false"
        enterkeyhint="done"
      />
      <button class="brass">"Write"</button>
    </form>
    <p id="note-complaint" role="alert">{@complaint else ""}</p>
    <p class="sr-only" role="status">{@announced?.sentence() else ""}</p>
    <ul id={ids.note_list} aria-label="Notes, newest first">
      for checked in pencil.notes[machine] {
        note = checked.note
        <Row checked={checked} is_announced={note == @written}>
          if checked.outlook == :has_gaps {
            <Deed verb="Look up" note={note} on.click={@looked_up = note}/>
          } else if Place.machine(machine) == entrance and Word.of(note) is some(word) {
            <Deed verb="Send" note={note} on.click={on.send(word)}/>
          }
          <Deed verb="Erase" note={note} on.click={erase(note)}/>
        </Row>
      }
    </ul>
    if pencil.notes[machine].is_empty() {
      <p class="blank">
        "Pencil in a word to check it from here. Use ? for a letter that you don’t know."
      </p>
    }
  </section>
  if @looked_up is some(pattern) {
    <Lookup first_pattern={pattern.upper_ascii()} on.close={@looked_up = none}/>
  }
}

view Row(checked: Checked, is_announced: Bool, children: view()) {
  <li>
    <span class="jotting">
      <b>{checked.note.upper_ascii()}</b>
      if checked.outlook.mark() is some(mark) {
        <span class={mark.name} role="img" aria-label={mark.spoken}>
          <Icon name={if mark == :tick { icons.check } else { icons.x }}/>
        </span>
      }
    </span>
    if checked.sentence() is some(sentence) {
      <span class="sentence" aria-hidden={is_announced}>{sentence}</span>
    }
    children()
  </li>
}

view Deed(verb: Str, note: Note, on.click) {
  <button class="link" aria-label="{verb} {note.upper_ascii()}" on.click={on.click()}>
    {verb}
  </button>
}
