// Where the keys go. Outside a dialog, nothing else decides what has the focus.
import browser
import ./game
import ./ids
import ./pencil

// On a touch screen, a field with the focus brings up a keyboard, which hides the tubes.
var has_touch_keyboard = Window.matches_media("(pointer: coarse)")

// These two are for `autofocus`, as a puzzle opens and as its last order is filled.
pub live starts_in_field = not @has_touch_keyboard
pub live goes_to_next_floor_link = game.has_just_finished

pub fn after_sending() {
  if @has_touch_keyboard { Window.focus(ids.board) }
}

// The button that was pressed goes with the notepad, so a mouse gets the field back.
pub fn before_sending_note() {
  if not @has_touch_keyboard { Window.focus(ids.word_field) }
}

pub fn after_opening_notepad() {
  Window.focus(if @has_touch_keyboard { ids.notepad } else { ids.note_field })
}

pub fn after_writing_note() {
  if @has_touch_keyboard { Window.focus(ids.notepad) }
}

pub fn after_closing_notepad(machine: Size) { Window.focus(ids.machine(machine)) }

// A press by key has no clicks, and stays on its button, which can then be pressed again.
pub fn return_to_field(press: PointerEvent) {
  is_mouse = press.click_count > 0 and not press.touch and not press.pen
  if is_mouse and not @has_touch_keyboard { focus_in_place(ids.word_field) }
}

// Enter presses whichever button has the focus, and on Hint that costs a star. So this keeps a
// pointer from giving a button the focus. A touch keyboard is put away all the same.
pub fn keep_off_button(press: PointerEvent) {
  press.prevent_default()
  if @has_touch_keyboard { document.active_element?.blur() }
}

// A letter that's typed outside any field goes into the word's, or an open notepad's, and so does
// the Enter that follows.
pub fn catch_letter(press: KeyEvent) {
  is_letter = press.key.char_count() == 1 and press.key != " " and not press.ctrl and not press.meta
  if is_letter and not press.in_text_field {
    focus_in_place(if pencil.chosen_machine is none { ids.word_field } else { ids.note_field })
  }
}

// The id of the field that has the focus, if either has.
pub fn field_in_use() -> Text? {
  Window.find("#{ids.word_field}, #{ids.note_field}", "id")
    .first_where(((_, is_focused)) => is_focused)?.0
}

// Window.focus would scroll, and so could hide a flight, or the route that a hint has just marked.
fn focus_in_place(id: Str) { document.get_element_by_id(id)?.focus(prevent_scroll: true) }
