// The word that's being typed can be read, in any window.
import test_tabs { BoundingBox, BrowserTab, css, wait }
import ./playing { expect_uncovered, field, is_within, launch, machine, open_sized, press_keys }
import ./saves { four_hints, store_moves }

with test_tabs

// The field holds this word, with none of it scrolled out, and its button is whole beside it.
fn expect_readable(tab: BrowserTab, width: Int, height: Int, form: Str, word: Str) {
  window = BoundingBox { x: 0.0, y: 0.0, width: F64(width), height: F64(height) }
  input = css("{form} input")
  expect tab.value(input).upper_ascii() == word and not tab.overflows_horizontally(input)
  [typed, button] = tab.bounding_boxes(css("{form} input, {form} button"))
    else panic("a form has a field and a button")
  expect is_within(typed, window) and is_within(button, window)
  expect typed.y == button.y and typed.x + typed.width <= button.x
}

const word_form = ".sender form"
const note_form = ".notepad form"

test "in a split screen, the field shows a whole word" {
  tab = open_sized(412, 390, is_touched: true, address: "/?floor=1")
  tab.tap(field)
  press_keys(tab, "stream")
  expect_readable(tab, 412, 390, word_form, "STREAM")
}

test "when a keyboard lowers a phone's window, the word and Send stay in view" {
  tab = open_sized(360, 640, is_touched: true, address: "/?floor=1")
  tab.tap(field)
  press_keys(tab, "str")
  tab.resize(360, 340)
  wait(100ms)
  expect_readable(tab, 360, 340, word_form, "STR")
  press_keys(tab, "eam")
  expect_readable(tab, 360, 340, word_form, "STREAM")
}

// These are the narrowest, and those on both sides of each change in the counter's layout.
const widths = [320, 412, 529, 530, 660, 661, 900, 901, 1000, 1001, 1099, 1100]

type Typing = word | word_with_notepad_open | note

test "in any window, and as it gets lower, the widest word is whole beside its button" {
  set_time_limit(4m)
  (is_touched, typing) = (each(true, false), each(Typing.all))
  tab = open_sized(320, 1000, is_touched, "/?floor=12")
  store_moves(tab, [:day(12)], four_hints)
  if typing != :word { tab.click(machine(1)) }
  form = if typing == :note { note_form } else { word_form }
  tab.type(css("{form} input"), "wwwwww")
  for width in widths {
    for height in [1000, 560, 400, 280] {
      tab.resize(width, height)
      wait(100ms)
      expect_readable(tab, width, height, form, "WWWWWW")
      expect not tab.overflows_horizontally(css("html"))
      if typing == :word_with_notepad_open {
        expect not tab.bounding_box(css(".keys")).overlaps(tab.bounding_box(css(".notepad")))
      }
    }
  }
}

test "a letter brings the field back from off the screen, or from under a notepad" {
  set_time_limit(120s)
  (width, height) = each((412, 390), (720, 780), (960, 400))
  tab = open_sized(width, height, is_touched: false, address: "/?floor=12")
  tab.click(machine(1))
  tab.focus(field)
  tab.scroll_by(css("html"), 0.0, -2000.0)
  press_keys(tab, "c")
  expect_readable(tab, width, height, word_form, "C")
  expect not tab.bounding_box(css(".keys")).overlaps(tab.bounding_box(css(".notepad")))
}

test "a word that's typed in mid-flight is in view with the maze, when a keyboard lowers the window" {
  set_time_limit(120s)
  (width, high, low) = each((320, 568, 280), (360, 640, 340), (412, 800, 390))
  tab = open_sized(width, high, is_touched: true, address: "/?floor=12")
  tab.set_frame_rate(5)
  launch(tab, "chips")
  tab.tap(field)
  tab.resize(width, low)
  wait(200ms)
  for typed in ["", "STREAM"] {
    press_keys(tab, typed.lower_ascii())
    expect tab.count(css(".letters")) == 1
    expect_readable(tab, width, low, word_form, typed)
    expect_uncovered(tab, width, low, ".inlet, .machine, .wall")
  }
}

// These are a station's widths on floors 1, 2 and 12, in pixels, from when the counter had two
// columns.
test "the signs in a narrow window are no smaller than they've been" {
  set_time_limit(120s)
  (width, height, least) = each(
    (320, 280, [34.0, 31.5, 25.8]),
    (412, 390, [44.5, 41.2, 33.7]),
    (660, 600, [72.7, 67.3, 55.1]),
  )
  tab = open_sized(width, height, is_touched: true, address: "/")
  for i, floor in [1, 2, 12] {
    tab.visit("/?floor={floor}")
    expect tab.bounding_boxes(css(".casing"))[0].width >= least[i]
  }
}
