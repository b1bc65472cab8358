// Puts the page together, and passes on what the player does to the parts that act on it.
import widgets/dialog
import widgets/tooltips
import ./counter/notepad { NotepadPanel }
import ./counter/orders { Orders }
import ./counter/sender { Sender }
import ./counter/slip { Slip }
import ./focus
import ./game
import ./ids
import ./masthead { Masthead }
import ./notice { Notice }
import ./page_layout
import ./pencil
import ./picture/board { Board }
import ./picture/description { Description }
import ./rules/dictionary { Word }
import ./saves
import ./scrolling
import ./sound

// A player's progress is never cleared without their say-so.
claim before saves.erase_everything() { dialog.confirm returned true }

// Nothing else writes to the browser's storage. A proof can't see which key a slot writes to, so
// it's left to the tests that each of these leaves the others' saves alone.
claim never uses Storage.set except [
  saves.record,
  saves.erase_everything,
  saves.write_note,
  saves.erase_note,
  sound.toggle_mute,
]

task follow_window {
  loop {
    await Window.wait_for(["resize"])
    was_sideways = page_layout.is_sideways
    page_layout.fit_window()
    scrolling.after(if page_layout.is_sideways == was_sideways { :resize } else { :turn })
  }
}

fn send(word: Word) {
  pencil.forget_choice()
  game.send(word)
  focus.after_sending()
  scrolling.after(:sending)
}

fn send_note(word: Word) {
  focus.before_sending_note()
  send(word)
}

fn open_notepad(machine: Size) {
  pencil.choose_machine(machine)
  focus.after_opening_notepad()
  scrolling.after(:choosing)
}

fn show_new_note() {
  focus.after_writing_note()
  scrolling.after(:writing)
}

fn close_notepad() {
  machine = pencil.chosen_machine else return
  pencil.forget_choice()
  focus.after_closing_notepad(machine)
}

view Page() {
  layout = page_layout.current
  corner = layout.picture.far_corner(game.floor.plan)

  <div
    class="office light {layout.class}"
    class.phone={layout.is_phone}
    class.slim={page_layout.is_slim}
    on.keydown={focus.catch_letter(event)}
    on.keydown.escape={close_notepad()}
  >
    <title>"{game.shift.name()} · The Meddling Message Tubes"</title>
    <Masthead/>
    <main
      key={game.shift.name()}
      class.in-flight={game.is_flying}
      style.--picture-ratio={corner.x / corner.y}
    >
      <div class="stage" class.at-night={game.shift is :night(_)}>
        <Notice/>
        <div class="board" id={ids.board} tabindex="-1">
          <Board layout={layout.picture} on.choose={open_notepad(value)}/>
          <div id={ids.desks}></div>
        </div>
        <Description/>
      </div>
      <div class="counter">
        <Orders/>
        <Sender on.send={send(value)}/>
        <Slip/>
        if pencil.chosen_machine is some(machine) {
          <NotepadPanel
            key={machine}
            machine={machine}
            on.write={show_new_note()}
            on.send={send_note(value)}
            on.close={close_notepad()}
          />
        }
      </div>
    </main>
    <dialog.ConfirmDialog/>
    <tooltips.Tooltips popup_class="tip"/>
  </div>
}
