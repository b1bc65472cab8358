import test_tabs { BrowserTab, becomes_true, css, open_blank_tab }

pub const field = "Type a word that will arrive as a desk wants it"

// Sound needs a real browser, which makes a test ten times as slow.
pub fn open_muted(address: Str) -> BrowserTab {
  tab = open_blank_tab()
  tab.store(:local, "meddling-tubes-muted", "true")
  tab.visit(address)
  tab
}

// A size is what's left once the browser has drawn its own bars.
pub table Device     | width: Int | height: Int | is_touched: Bool {
  small_phone        | 320        | 568         | true
  phone              | 360        | 740         | true
  phone_on_its_side  | 740        | 280         | true
  tablet             | 768        | 1024        | true
  tablet_on_its_side | 1024       | 768         | true
  narrow_window      | 720        | 800         | false
  laptop             | 1280       | 720         | false
  low_laptop         | 1366       | 650         | false
}

pub fn open_on(device: Device, address: Str) -> BrowserTab {
  open_sized(device.width, device.height, device.is_touched, address)
}

pub fn open_sized(width: Int, height: Int, is_touched: Bool, address: Str) -> BrowserTab {
  tab = open_blank_tab()
  if is_touched { tab.add_touch_screen() }
  tab.resize(width, height)
  tab.store(:local, "meddling-tubes-muted", "true")
  tab.visit(address)
  tab
}

pub fn launch(tab: BrowserTab, word: Str) {
  tab.type(field, word)
  tab.press("enter")
}

// Sends a word, and skips to the end of its trip.
pub fn play(tab: BrowserTab, word: Str) {
  launch(tab, word)
  tab.click("Skip ahead")
}

pub fn orders(tab: BrowserTab) -> List<Text> { tab.texts(css(".orders .request")) }

pub fn stars(tab: BrowserTab) -> List<Text> { tab.texts(css(".orders .stars")) }

pub fn hints(tab: BrowserTab) -> List<Text> { tab.texts(css(".orders .hint")) }

pub fn slip(tab: BrowserTab) -> Text { tab.texts(css(".slip li > *")).join(" | ") }

pub fn verdict(tab: BrowserTab) -> Text { tab.texts(css(".slip [role=status]")).join("") }

pub fn is_flying(tab: BrowserTab) -> Bool { tab.count(css(".letters")) > 0 }

pub fn await_landing(tab: BrowserTab) { expect becomes_true(30s, () => verdict(tab) != "") }

// Machines are numbered from 1, as they are for a screen reader.
pub fn machine(number: Int) -> Text { css(".machine[aria-label^='Machine {number},']") }

pub fn write(tab: BrowserTab, note: Str) {
  tab.type("Word going in", note)
  tab.press("enter")
}

pub fn write_on(tab: BrowserTab, number: Int, note: Str) {
  tab.click(machine(number))
  write(tab, note)
}

// The open notepad's notes, such as "HOPS ticked".
pub fn notes(tab: BrowserTab) -> List<Text> {
  words = tab.texts(css("#notes b"))
  List.filled_by(words.size, i => {
    mark = css("#notes li:nth-child({i + 1}) [role=img]")
    if tab.count(mark) == 0 { copy words[i] } else { "{words[i]} {tab.name_of(mark)}" }
  })
}

pub fn sentences(tab: BrowserTab) -> List<Text> { tab.texts(css("#notes .sentence")) }

// This presses the keys wherever the focus is, as someone does who hasn't clicked a field.
pub fn press_keys(tab: BrowserTab, letters: Str) {
  for letter in letters.chars { tab.press("{letter}") }
}

pub type Press = click | tap | enter | space | slide_off

pub fn press(tab: BrowserTab, how: Press, target: Str) {
  match how {
    :click => tab.click(target)
    :tap => tab.tap(target)
    :enter | :space => tab.press_in(target, how.name)

    // This player thinks better of it, and lets go of the mouse's button somewhere else.
    :slide_off => {
      tab.hover(target)
      tab.pointer_down()
      tab.hover(css(".orders h2"))
      tab.pointer_up()
    }
  }
}
