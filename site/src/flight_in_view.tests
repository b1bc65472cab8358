// A flight stays in full view, whatever happens to the screen or the field meanwhile.
import random
import test_tabs { css, wait }
import ./building/shift { day_shifts }
import ./playing { Device, field, is_flying, launch, play }
import ./saving { four_hints, seven_words, store_moves }
import ./screen { Screen, is_within, open_screen, whole_maze }

with test_tabs

fn open_floor(device: Device, floor: Int) -> Screen {
  open_screen(device.width, device.height, device.is_touched, "/?floor={floor}")
}

test "on a phone, the tubes run downward and fit, with the field in reach" {
  phone = open_floor(:phone, 12)
  tab = phone.tab
  expect tab.attribute(css(".board > svg"), "viewBox") == "0 0 674 1232"
  expect not phone.scrolls_sideways() and phone.shows("#word", on: :sender)

  launch(tab, "chips")
  expect phone.shows(".board") and not tab.is_focused(css("#word"))
}

test "on a phone, the word is whole as it leaves the inlet" {
  tab = open_floor(:phone, 12).tab
  launch(tab, "chips")
  expect tab.bounding_box(css(".letters")).y >= tab.bounding_box(css(".board > svg")).y
}

test "on a small phone, the field doesn't cover the desks" {
  phone = open_floor(:small_phone, 12)
  play(phone.tab, "rots")
  launch(phone.tab, "chips")
  expect phone.shows(".wall")
}

test "on a phone that's on its side, the desks are on the screen during a flight" {
  phone = open_floor(:phone_on_its_side, 12)
  launch(phone.tab, "chips")
  expect phone.shows(".wall")
}

// The picture may cut off what strays over its edge, even where the screen has room.
fn is_in_picture(screen: Screen, selector: Str) -> Bool {
  picture = screen.tab.bounding_box(css(".board > svg"))
  screen.tab.bounding_boxes(css(selector)).all(part => is_within(part, picture))
}

test "on every device and floor, the whole maze and the word are in view during a flight" {
  set_time_limit(4m)
  screen = open_floor(each(Device.all), 1)
  tab = screen.tab
  store_moves(tab, day_shifts(), seven_words)
  for shift in day_shifts() {
    if shift != :day(1) { tab.click("Up a floor") }
    launch(tab, shift.floor().puzzle.orders[0].sample)
    parts = ".inlet, .casing, .enamel, .wall, .tile"
    expect screen.shows(parts) and is_in_picture(screen, parts)
  }

  // The busiest floor's flight is followed to its end. Only a clipped letter may fly out of view.
  while is_flying(tab) {
    parts = ".wall, .tile:not(.meddled)"
    expect screen.shows(parts) and is_in_picture(screen, parts)
    wait(400ms)
  }
}

test "on every device, a flight is in view with a hint and a Route on every order" {
  set_time_limit(120s)
  screen = open_floor(each(Device.all), 12)
  tab = screen.tab
  tab.set_frame_rate(2)
  store_moves(tab, [:day(12)], four_hints)
  tab.click("Route for Mrs. Rao")
  expect not screen.scrolls_sideways()
  launch(tab, "chips")
  while is_flying(tab) {
    expect screen.shows(".inlet, .wall") and is_in_picture(screen, ".inlet, .wall")
    wait(2s)
  }
}

fn watch_to_landing(screen: Screen) {
  expect is_flying(screen.tab)
  while is_flying(screen.tab) {
    expect screen.shows(whole_maze)
    wait(2s)
  }
}

test "a tablet or a large phone can be turned either way in mid-flight" {
  set_time_limit(120s)
  (long, short) = each((960, 600), (1024, 768), (956, 440))
  (width, height) = each((long, short), (short, long))
  var screen = open_screen(width, height, is_touched: true, address: "/?floor=12")
  launch(screen.tab, "CHIPS")
  wait(500ms)
  screen.resize(height, width)
  watch_to_landing(screen)
}

test "at 320 by 568, an earlier refusal doesn't push the field over a flight" {
  set_time_limit(120s)
  phone = open_floor(:small_phone, 12)
  tab = phone.tab
  play(tab, "CHIPS")
  launch(tab, "ZZZ")
  tab.tap("CHIPS")
  watch_to_landing(phone)
  expect tab.value(field) == "ZZZ"
}

// Each of these is drawn either way up. They run from a split screen to a large tablet.
const sizes = [
  (340, 320), (412, 390), (568, 320), (640, 360), (740, 320), (844, 390), (956, 440), (1000, 450),
  (960, 600), (1024, 768), (1280, 720), (1366, 1024),
]

const refused_words: List<Text> = ["zzz", "wwwwww", "two words", "letters"]

type Upset = turn | resize | refusal

test "whatever turns, resizes and refusals come before or during a flight, the maze is in view" {
  set_time_limit(4m)
  (is_touched, seed) = (each(true, false), each(1..=3))
  var rng = random.new(seed), width = 320, height = 568
  var screen = open_screen(width, height, is_touched, "/?floor=12")
  tab = screen.tab

  // A row of words to send again makes the field as tall as it gets.
  play(tab, "chips")
  for step in 0..40 {
    if step % 8 == 1 {
      tab.click("CHIPS")
      expect screen.shows(whole_maze)
    }

    match Upset.all[rng.below(Upset.all.size)] {
      :turn => (width, height) = (height, width)
      :resize => (width, height) = sizes[rng.below(sizes.size)]
      :refusal => {
        word = refused_words[rng.below(refused_words.size)]
        launch(tab, word)
        expect tab.value(field) == word and tab.texts(css("#complaint")) != [""]
      }
    }

    screen.resize(width, height)
    wait(200ms)
    if step % 8 > 0 {
      expect is_flying(tab)
      expect screen.shows(whole_maze)
    }

    if step % 8 == 7 { tab.click("Skip ahead") }
  }
}

test "on the narrowest screens of each layout, no reason for a refusal covers a flight" {
  set_time_limit(120s)
  (width, height) = each((320, 568), (320, 340), (530, 280), (320, 280))
  screen = open_screen(width, height, is_touched: true, address: "/?floor=12")
  tab = screen.tab
  launch(tab, "chips")
  for word in refused_words {
    launch(tab, word)
    expect is_flying(tab) and tab.is_visible(css("#complaint"))
    expect screen.shows(whole_maze)
  }
}
