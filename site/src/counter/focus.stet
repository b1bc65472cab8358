// Where the keys go. Enter presses whichever button has the focus, and on Hint that costs a star.
import browser

// On a touch screen, a field with the focus brings up a keyboard, which hides the tubes.
pub var has_touch_keyboard = Window.matches_media("(pointer: coarse)")

// A press by key has no clicks, and stays on its button, which can then be pressed again.
pub fn return_to_field(press: PointerEvent) {
  is_mouse = press.click_count > 0 and not press.touch and not press.pen
  if is_mouse and not @has_touch_keyboard { focus_in_place("word") }
}

// This keeps a pointer from giving a button the focus. A touch keyboard is put away all the same.
pub fn keep_off_button(press: PointerEvent) {
  press.prevent_default()
  if @has_touch_keyboard { document.active_element?.blur() }
}

// A letter that's typed outside any field goes into this one, and so does the Enter that follows.
pub fn catch_letter(press: KeyEvent, field: Str) {
  is_letter = press.key.char_count() == 1 and press.key != " " and not press.ctrl and not press.meta
  if is_letter and not press.in_text_field { focus_in_place(field) }
}

// Scrolls to whichever field is being typed in. Its button is level with it.
pub fn show_field() {
  for (id, is_focused) in Window.find("#word, #note", "id") {
    if is_focused { Window.scroll_into_view(id) }
  }
}

// Window.focus would scroll, and so could hide a flight, or the route that a hint has just marked.
fn focus_in_place(id: Str) { document.get_element_by_id(id)?.focus(prevent_scroll: true) }
