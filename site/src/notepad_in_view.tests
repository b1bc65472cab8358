// What can be seen, without scrolling, while a notepad is open.
import test_tabs { BoundingBox, BrowserTab, becomes_true, css, wait }
import ./playing {
  Device, is_within, launch, machine, open_on, open_sized, play, sentences, verdict, write,
}
import ./saves { four_hints, store_moves }

with test_tabs

data Screen { tab: BrowserTab, window: BoundingBox, is_touched: Bool }

fn open_screen(width: Int, height: Int, is_touched: Bool, address: Str) -> Screen {
  tab = open_sized(width, height, is_touched, address)
  tab.set_frame_rate(5)
  Screen {
    tab,
    window: BoundingBox { x: 0.0, y: 0.0, width: F64(width), height: F64(height) },
    is_touched,
  }
}

// A tap would scroll to the machine, as a player does. The bare event leaves all that to the page.
fn Screen.choose(self, number: Int) { @tab.fire_event(machine(number), "click") }

fn Screen.expect_clear(self, selector: Str) {
  covers = @tab.bounding_boxes(css(".notepad, .sender, .finished"))
  for part in @tab.bounding_boxes(css(selector)) {
    expect is_within(part, @window) and not covers.any(cover => cover.overlaps(part))
  }
}

fn Screen.expect_together(self) {
  expect @tab.count(css(".machine[aria-expanded=true]")) == 1
  @expect_clear(".machine[aria-expanded=true]")
  (pad, field) = (@tab.bounding_box(css(".notepad")), @tab.bounding_box(css("#note")))
  expect is_within(field, pad) and is_within(field, @window)
  if @tab.count(css("#notes li")) > 0 {
    newest = @tab.bounding_box(css("#notes li:first-child .sentence"))
    expect is_within(newest, @tab.bounding_box(css("#notes")))
    expect is_within(newest, pad) and is_within(newest, @window)
  }
}

fn Screen.sign_width(self) -> F64 { @tab.bounding_boxes(css(".casing"))[0].width }

test "at 320 by 568, a note is in view with its station, and twelve leave a flight in view" {
  set_time_limit(120s)
  phone = open_screen(320, 568, true, "/?floor=12")
  tab = phone.tab
  tab.tap("Machine 12, reverse")
  expect not tab.is_focused(css("#note"))
  write(tab, "RATS")
  expect sentences(tab) == ["From here, RATS reaches Ms. Voss as STAR."]
  phone.expect_together()

  // The keyboard is put away, since it would hide the machine.
  expect not tab.is_focused(css("#note"))

  for number in 1..=12 {
    phone.choose(number)
    write(tab, "CHOPPY")
  }

  launch(tab, "CHIPS")
  expect tab.count(css(".notepad")) == 0 and tab.count(css(".note")) == 12
  while tab.count(css(".letters")) > 0 {
    phone.expect_clear(".inlet, .machine, .wall, .note, .tile:not(.meddled)")
    wait(1s)
  }

  notes = tab.bounding_boxes(css(".note"))
  others = tab.bounding_boxes(css(".casing, .enamel, .exit, .room, .label"))
  for i, note in notes {
    expect not (others + notes[..i]).any(other => other.overlaps(note))
  }
}

test "at 844 by 390, a notepad takes the strip's place until it's closed" {
  phone = open_screen(844, 390, true, "/?floor=12")
  tab = phone.tab
  for (number, note, sentence) in [
    (1, "CHIPS", "From here, CHIPS reaches Mr. Okoro as HIPS."),
    (12, "RATS", "From here, RATS reaches Ms. Voss as STAR."),
  ] {
    tab.tap(machine(number))
    write(tab, note)
    expect sentences(tab) == [sentence]
    phone.expect_together()
    expect not tab.bounding_box(css(".sender")).overlaps(phone.window)
  }

  tab.tap("Close")
  expect tab.count(css(".notepad")) == 0
  expect tab.bounding_boxes(css("#word, .keys button")).all(key => is_within(key, phone.window))
  phone.expect_clear("#machine-11")
}

test "in a split screen, the maze, the notepad, the field, the orders and the slip make a column" {
  tab = open_sized(412, 390, is_touched: true, address: "/?floor=1")
  tab.tap(machine(2))
  parts =
    [".board", ".notepad", ".sender", ".orders", ".slip"].map(part => tab.bounding_box(css(part)))
  for i in 1..parts.size { expect parts[i - 1].y + parts[i - 1].height <= parts[i].y }
}

const screens = [
  (320, 568, true), (320, 800, true), (390, 568, true), (390, 800, true), (375, 667, true),
  (530, 280, true), (568, 280, true), (932, 280, true), (932, 430, true), (1000, 450, true),
  (1280, 720, false), (1366, 650, false), (1024, 640, false),
]

test "on phones and laptops, each machine is in view with its field and newest sentence" {
  set_time_limit(4m)
  (width, height, is_touched) = screens[each(0..screens.size)]
  screen = open_screen(width, height, is_touched, "/")
  tab = screen.tab
  for floor in [1, 6, 12] {
    tab.visit("/?floor={floor}")
    (count, sign_width) = (tab.count(css(".machine")), screen.sign_width())

    // This jumps between the maze's two ends.
    for turn in 0..count {
      screen.choose(if turn % 2 == 0 { count - turn / 2 } else { 1 + turn / 2 })
      screen.expect_together()

      // A full pad and a refusal make the notepad as tall as it gets.
      for note in ["bag", "sprang", "drawer", "strip", "fifth"] { write(tab, note) }
      screen.expect_together()
      expect screen.sign_width() >= sign_width
    }

    expect not tab.overflows_horizontally(css("html"))
  }
}

// The counter is at its tallest just over 1000 wide, where it first has three columns.
test "in a laptop's least window, each machine is in view with its field and newest sentence" {
  set_time_limit(120s)
  (width, (height, is_hinted)) = (each(720, 1001), each((510, false), (610, true)))
  screen = open_screen(width, height, false, "/?floor=12")
  if is_hinted { store_moves(screen.tab, [:day(12)], four_hints + four_hints) }
  for number in 1..=12 {
    screen.choose(number)
    write(screen.tab, "hops")
    screen.expect_together()
  }
}

test "a new note is brought into view, after scrolling away and down the list" {
  (width, height, is_touched) = each((320, 568, true), (568, 280, true), (1280, 720, false))
  screen = open_screen(width, height, is_touched, "/?floor=12")
  screen.choose(1)
  for note in ["bag", "big", "chips", "wrong"] { write(screen.tab, note) }
  screen.tab.scroll_by(css("#notes"), 0.0, 500.0)
  screen.tab.scroll_by(css("html"), 0.0, 900.0)
  write(screen.tab, "bag")
  screen.expect_together()
}

test "on every device, a note's flight is in full view, even if a notepad is opened meanwhile" {
  set_time_limit(4m)
  device = each(Device.all)
  screen = open_screen(device.width, device.height, device.is_touched, "/?floor=12")
  tab = screen.tab

  // This flight finishes the floor, which brings out the way on to the next.
  for word in ["wrong", "bend", "rots"] { play(tab, word) }
  screen.choose(1)
  write(tab, "chips")
  tab.click("Send CHIPS")
  screen.expect_clear(".inlet, .machine, .wall, .tile")
  screen.choose(1)
  screen.expect_clear(".inlet, .machine, .wall, .tile")
  for note in ["sprang", "drawer", "bag"] { write(tab, note) }
  expect tab.count(css(".letters")) == 1
  screen.expect_clear(".inlet, .machine, .wall, .tile")

  // This phone hasn't the height for both the flight and a notepad.
  if device != :phone_on_its_side { screen.expect_together() }
  expect becomes_true(30s, () => verdict(tab) != "")
  wait(400ms)
  screen.expect_together()
  expect is_within(tab.bounding_box(css("#note")), screen.window)
}

test "a sideways phone that has room for the strip in mid-flight has room for a notepad too" {
  set_time_limit(120s)
  (width, height) = each((530, 280), (568, 280), (844, 390), (1000, 450))
  screen = open_screen(width, height, true, "/?floor=12")
  tab = screen.tab
  launch(tab, "chips")
  screen.choose(1)

  // The last of these has the longest kind of sentence, and both Send and Erase.
  for note in ["b?g", "house", "chips", "slips"] {
    write(tab, note)
    screen.expect_clear(".inlet, .machine, .wall, .tile")
  }

  expect sentences(tab)[0] == "From here, SLIPS reaches Mr. Okoro as SLIP, not HIPS."
  screen.expect_together()
  write(tab, "fifth")
  screen.expect_clear(".inlet, .machine, .wall, .tile")
  expect is_within(tab.bounding_box(css("#note-complaint")), screen.window)
  expect tab.count(css(".letters")) == 1
}
