// What can be seen, without scrolling, while a notepad is open.
import test_tabs { css, wait }
import ./playing {
  Device, await_landing, is_flying, launch, machine, open_sized, play, sentences, write,
}
import ./saving { four_hints, store_moves }
import ./screen { Screen, is_within, open_screen, whole_maze }

with test_tabs

const flight = "{whole_maze}, .tile"

// A tap would scroll to the machine, as a player does. The bare event leaves all that to the page.
fn choose(screen: Screen, number: Int) { screen.tab.fire_event(machine(number), "click") }

fn expect_together(screen: Screen) {
  tab = screen.tab
  expect screen.in_view(".machine[aria-expanded=true]") == [true]
  expect screen.shows("#note", on: :notepad)
  if tab.count(css("#notes li")) > 0 {
    newest = "#notes li:first-child .sentence"
    expect screen.shows(newest, on: :notepad)

    // The list scrolls by itself, inside the notepad.
    expect is_within(tab.bounding_box(css(newest)), tab.bounding_box(css("#notes")))
  }
}

test "at 320 by 568, a note is in view with its station, and twelve leave a flight in view" {
  set_time_limit(120s)
  phone = open_screen(320, 568, true, "/?floor=12")
  tab = phone.tab
  tab.tap("Machine 12, reverse")
  expect not tab.is_focused(css("#note"))
  write(tab, "RATS")
  expect sentences(tab) == ["From here, RATS reaches Ms. Voss as STAR."]
  expect_together(phone)

  // The keyboard is put away, since it would hide the machine.
  expect not tab.is_focused(css("#note"))

  for number in 1..=12 {
    choose(phone, number)
    write(tab, "CHOPPY")
  }

  launch(tab, "CHIPS")
  expect tab.count(css(".notepad")) == 0 and tab.count(css(".note")) == 12
  while is_flying(tab) {
    expect phone.shows("{whole_maze}, .note, .tile:not(.meddled)")
    wait(1s)
  }

  notes = tab.bounding_boxes(css(".note"))
  others = tab.bounding_boxes(css(".casing, .enamel, .exit, .room, .label"))
  for i, note in notes {
    expect not (others + notes[..i]).any(other => other.overlaps(note))
  }
}

test "at 844 by 390, a notepad takes the strip's place until it's closed" {
  phone = open_screen(844, 390, true, "/?floor=12")
  tab = phone.tab
  for (number, note, sentence) in [
    (1, "CHIPS", "From here, CHIPS reaches Mr. Okoro as HIPS."),
    (12, "RATS", "From here, RATS reaches Ms. Voss as STAR."),
  ] {
    tab.tap(machine(number))
    write(tab, note)
    expect sentences(tab) == [sentence]
    expect_together(phone)
    expect not tab.bounding_box(css(".sender")).overlaps(phone.window)
  }

  tab.tap("Close")
  expect tab.count(css(".notepad")) == 0
  expect phone.shows("#word, .keys button", on: :sender) and phone.shows("#machine-11")
}

test "in a split screen, the maze, the notepad, the field, the orders and the slip make a column" {
  tab = open_sized(412, 390, is_touched: true, address: "/?floor=1")
  tab.tap(machine(2))
  parts =
    [".board", ".notepad", ".sender", ".orders", ".slip"].map(part => tab.bounding_box(css(part)))
  for i in 1..parts.size { expect parts[i - 1].y + parts[i - 1].height <= parts[i].y }
}

const sizes = [
  (320, 568, true), (320, 800, true), (390, 568, true), (390, 800, true), (375, 667, true),
  (530, 280, true), (568, 280, true), (932, 280, true), (932, 430, true), (1000, 450, true),
  (1280, 720, false), (1366, 650, false), (1024, 640, false),
]

test "on phones and laptops, each machine is in view with its field and newest sentence" {
  set_time_limit(4m)
  (width, height, is_touched) = sizes[each(0..sizes.size)]
  screen = open_screen(width, height, is_touched, "/")
  tab = screen.tab
  for floor in [1, 6, 12] {
    tab.visit("/?floor={floor}")
    (count, sign_width) = (tab.count(css(".machine")), screen.sign_width())

    // This jumps between the maze's two ends.
    for turn in 0..count {
      choose(screen, if turn % 2 == 0 { count - turn / 2 } else { 1 + turn / 2 })
      expect_together(screen)

      // A full pad and a refusal make the notepad as tall as it gets.
      for note in ["bag", "sprang", "drawer", "strip", "fifth"] { write(tab, note) }
      expect_together(screen)
      expect screen.sign_width() >= sign_width
    }

    expect not screen.scrolls_sideways()
  }
}

// The counter is at its tallest just over 1000 wide, where it first has three columns.
test "in a laptop's least window, each machine is in view with its field and newest sentence" {
  set_time_limit(120s)
  (width, (height, is_hinted)) = (each(720, 1001), each((510, false), (610, true)))
  screen = open_screen(width, height, false, "/?floor=12")
  if is_hinted { store_moves(screen.tab, [:day(12)], four_hints + four_hints) }
  for number in 1..=12 {
    choose(screen, number)
    write(screen.tab, "hops")
    expect_together(screen)
  }
}

test "a new note is brought into view, after scrolling away and down the list" {
  (width, height, is_touched) = each((320, 568, true), (568, 280, true), (1280, 720, false))
  screen = open_screen(width, height, is_touched, "/?floor=12")
  choose(screen, 1)
  for note in ["bag", "big", "chips", "wrong"] { write(screen.tab, note) }
  screen.tab.scroll_by(css("#notes"), 0.0, 500.0)
  screen.scroll(900.0)
  write(screen.tab, "bag")
  expect_together(screen)
}

test "on every device, a note's flight is in full view, even if a notepad is opened meanwhile" {
  set_time_limit(4m)
  device = each(Device.all)
  screen = open_screen(device.width, device.height, device.is_touched, "/?floor=12")
  tab = screen.tab

  // This flight finishes the floor, which brings out the way on to the next.
  for word in ["wrong", "bend", "rots"] { play(tab, word) }
  choose(screen, 1)
  write(tab, "chips")
  tab.click("Send CHIPS")
  expect screen.shows(flight)
  choose(screen, 1)
  expect screen.shows(flight)
  for note in ["sprang", "drawer", "bag"] { write(tab, note) }
  expect is_flying(tab)
  expect screen.shows(flight)

  // This phone hasn't the height for both the flight and a notepad.
  if device != :phone_on_its_side { expect_together(screen) }
  await_landing(tab)
  wait(400ms)
  expect_together(screen)
}

test "a sideways phone that has room for the strip in mid-flight has room for a notepad too" {
  set_time_limit(120s)
  (width, height) = each((530, 280), (568, 280), (844, 390), (1000, 450))
  screen = open_screen(width, height, true, "/?floor=12")
  tab = screen.tab
  launch(tab, "chips")
  choose(screen, 1)

  // The last of these has the longest kind of sentence, and both Send and Erase.
  for note in ["b?g", "house", "chips", "slips"] {
    write(tab, note)
    expect screen.shows(flight)
  }

  expect sentences(tab)[0] == "From here, SLIPS reaches Mr. Okoro as SLIP, not HIPS."
  expect_together(screen)
  write(tab, "fifth")
  expect screen.shows(flight)
  expect screen.shows("#note-complaint", on: :notepad)
  expect is_flying(tab)
}
