// The word that's being typed can be read, in any window.
import test_tabs { css, wait }
import ./playing { field, is_flying, launch, machine, press_keys }
import ./saving { four_hints, store_moves }
import ./screen { Panel, Screen, open_screen, whole_maze }

with test_tabs

// The panel's field holds this word, with none of it scrolled out, and its button is whole beside
// it.
fn expect_readable(screen: Screen, panel: Panel, word: Str) {
  (tab, input) = (screen.tab, css("{panel.selector} input"))
  expect tab.value(input).upper_ascii() == word and not tab.overflows_horizontally(input)
  keys = "{panel.selector} form :is(input, button)"
  expect screen.shows(keys, on: panel)
  [typed, button] = tab.bounding_boxes(css(keys)) else panic("a form has a field and a button")
  expect typed.y == button.y and typed.x + typed.width <= button.x
}

test "in a split screen, the field shows a whole word" {
  screen = open_screen(412, 390, is_touched: true, address: "/?floor=1")
  screen.tab.tap(field)
  press_keys(screen.tab, "stream")
  expect_readable(screen, :sender, "STREAM")
}

test "when a keyboard lowers a phone's window, the word and Send stay in view" {
  var phone = open_screen(360, 640, is_touched: true, address: "/?floor=1")
  phone.tab.tap(field)
  press_keys(phone.tab, "str")
  phone.resize(360, 340)
  wait(100ms)
  expect_readable(phone, :sender, "STR")
  press_keys(phone.tab, "eam")
  expect_readable(phone, :sender, "STREAM")
}

// These are the narrowest, and those on both sides of each change in the counter's layout.
const widths = [320, 412, 529, 530, 660, 661, 900, 901, 1000, 1001, 1099, 1100]

type Typing = word | word_with_notepad_open | note

test "in any window, and as it gets lower, the widest word is whole beside its button" {
  set_time_limit(4m)
  (is_touched, typing) = (each(true, false), each(Typing.all))
  var screen = open_screen(320, 1000, is_touched, "/?floor=12")
  tab = screen.tab
  store_moves(tab, [:day(12)], four_hints)
  if typing != :word { tab.click(machine(1)) }
  expect tab.count(css(".notepad")) == if typing == :word { 0 } else { 1 }
  panel: Panel = if typing == :note { :notepad } else { :sender }
  tab.type(css("{panel.selector} input"), "wwwwww")
  for width in widths {
    for height in [1000, 560, 400, 280] {
      screen.resize(width, height)
      wait(100ms)
      expect_readable(screen, panel, "WWWWWW")
      expect not screen.scrolls_sideways()
    }
  }
}

test "a letter brings the field back from off the screen, or from under a notepad" {
  set_time_limit(120s)
  (width, height) = each((412, 390), (720, 780), (960, 400))
  screen = open_screen(width, height, is_touched: false, address: "/?floor=12")
  tab = screen.tab
  tab.click(machine(1))
  tab.focus(field)
  screen.scroll(-2000.0)
  press_keys(tab, "c")
  expect tab.count(css(".notepad")) == 1
  expect_readable(screen, :sender, "C")
}

test "a word that's typed in mid-flight is in view with the maze, when a keyboard lowers the window" {
  set_time_limit(120s)
  (width, high, low) = each((320, 568, 280), (360, 640, 340), (412, 800, 390))
  var phone = open_screen(width, high, is_touched: true, address: "/?floor=12")
  tab = phone.tab
  launch(tab, "chips")
  tab.tap(field)
  phone.resize(width, low)
  wait(200ms)
  for typed in ["", "STREAM"] {
    press_keys(tab, typed.lower_ascii())
    expect is_flying(tab) and phone.shows(whole_maze)
    expect_readable(phone, :sender, typed)
  }
}

test "where a flight and the field can't both fit, only typing a letter shows the field" {
  var phone = open_screen(740, 280, is_touched: true, address: "/?floor=12")
  tab = phone.tab
  launch(tab, "chips")
  expect phone.shows(whole_maze)
  press_keys(tab, "z")
  expect_readable(phone, :sender, "Z")

  // Z is refused.
  tab.press("enter")
  expect phone.shows(whole_maze)
  press_keys(tab, "z")
  expect_readable(phone, :sender, "ZZ")
  phone.resize(741, 280)
  wait(200ms)
  expect is_flying(tab) and phone.shows(whole_maze)
}

// These are a station's widths on floors 1, 2 and 12, in pixels, from when the counter had two
// columns.
test "the signs in a narrow window are no smaller than they've been" {
  set_time_limit(120s)
  (width, height, least) = each(
    (320, 280, [34.0, 31.5, 25.8]),
    (412, 390, [44.5, 41.2, 33.7]),
    (660, 600, [72.7, 67.3, 55.1]),
  )
  screen = open_screen(width, height, is_touched: true, address: "/")
  for i, floor in [1, 2, 12] {
    screen.tab.visit("/?floor={floor}")
    expect screen.sign_width() >= least[i]
  }
}
