import widgets/dialog
import widgets/tooltips
import ./counter/orders { Orders }
import ./counter/sender { Sender }
import ./counter/slip { Slip }
import ./game
import ./masthead { Masthead }
import ./notice { Notice }
import ./picture/board { Board }
import ./picture/description { Description }
import ./picture/layout { Layout }
import ./progress
import ./rules/dictionary { Word }
import ./sound

// A player's progress is never cleared without their say-so.
claim before progress.erase() { dialog.confirm returned true }

// Nothing else writes to the browser's storage, and each of the other two has a claim of its own.
claim never uses Storage.set except [progress.record, progress.erase, sound.toggle_mute]

var layout = layout_for_window()

fn layout_for_window() -> Layout {
  if Window.matches_media("(max-width: 900px) and (orientation: portrait)") { :tall } else { :wide }
}

task follow_window {
  loop {
    await Window.wait_for(["resize"])
    @layout = layout_for_window()
  }
}

// On a touch screen, a field with the focus brings up a keyboard, which hides the tubes.
var has_touch_keyboard = Window.matches_media("(pointer: coarse)")

fn send(word: Word) {
  game.send(word)
  if @has_touch_keyboard { Window.focus("board") }
  Window.scroll_into_view("board")
}

// The page may have moved during the flight, and it moves again if the floor has been finished.
task show_desks_on_landing {
  run while game.landed_trip is not none

  await next_draw()
  if @layout == :tall { Window.scroll_into_view("desks") }
}

view Page() {
  <div class="office light">
    <title>"{game.shift.name()} · The Meddling Message Tubes"</title>
    <Masthead/>
    <main key={game.shift.name()}>
      <div class="stage" class.at-night={game.shift is :night(_)}>
        <Notice/>
        <div class="board" id="board" tabindex="-1">
          <Board layout={@layout}/>
          <div id="desks"></div>
        </div>
        <Description/>
      </div>
      <div class="counter">
        <Orders/><Sender wants_focus={not @has_touch_keyboard} on.send={send(value)}/><Slip/>
      </div>
    </main>
    <dialog.ConfirmDialog/>
    <tooltips.Tooltips popup_class="tip"/>
  </div>
}
