// The word that's being typed can be read, in any window.
import test_tabs { BoundingBox, BrowserTab, css, wait }
import ./playing { field, is_within, open_sized, press_keys }

with test_tabs

// The field holds this word, with none of it scrolled out, and its button is whole beside it.
fn expect_readable(tab: BrowserTab, width: Int, height: Int, form: Str, word: Str) {
  window = BoundingBox { x: 0.0, y: 0.0, width: F64(width), height: F64(height) }
  input = css("{form} input")
  expect tab.value(input).upper_ascii() == word and not tab.overflows_horizontally(input)
  [typed, button] = tab.bounding_boxes(css("{form} input, {form} button"))
    else panic("a form has a field and a button")
  expect is_within(typed, window) and is_within(button, window)
  expect typed.y == button.y and typed.x + typed.width <= button.x
}

const word_form = ".sender form"

test "in a split screen, the field shows a whole word" {
  tab = open_sized(412, 390, is_touched: true, address: "/?floor=1")
  tab.tap(field)
  press_keys(tab, "stream")
  expect_readable(tab, 412, 390, word_form, "STREAM")
}

test "when a keyboard lowers a phone's window, the word and Send stay in view" {
  tab = open_sized(360, 640, is_touched: true, address: "/?floor=1")
  tab.tap(field)
  press_keys(tab, "str")
  tab.resize(360, 340)
  wait(100ms)
  expect_readable(tab, 360, 340, word_form, "STR")
  press_keys(tab, "eam")
  expect_readable(tab, 360, 340, word_form, "STREAM")
}
