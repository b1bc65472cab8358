// The strip along the bottom of a phone that's on its side.
import test_tabs { BoundingBox, css, role, wait }
import ./building/shift { Shift, day_shifts }
import ./playing { Device, await_landing, field, launch, machine, open_on, verdict, write }
import ./saving { four_hints, seven_words, store_moves }
import ./screen { Screen, open_screen, whole_maze }

with test_tabs

// These are the corners of the range of phones, and some sizes inside it.
const sizes = [
  (530, 280), (530, 450), (1000, 280), (1000, 450),
  (568, 280), (568, 430), (932, 280), (932, 430), (568, 320), (740, 280), (844, 390),
]

fn open_phone(width: Int, height: Int, address: Str) -> Screen {
  open_screen(width, height, is_touched: true, address: address)
}

fn strip_box(phone: Screen) -> BoundingBox { phone.tab.bounding_box(css(".sender")) }

// A page scrolls by whole pixels, so its end can be a fraction of one out.
fn expect_strip(phone: Screen) {
  strip = strip_box(phone)
  expect (strip.y + strip.height - phone.window.height).abs() < 1.0
    and strip.width == phone.window.width
  expect phone.shows("#word, .keys button", on: :sender) and not phone.scrolls_sideways()
}

fn strip_says(phone: Screen, text: Str) -> Bool {
  parts = ".sender :is(b, p)"
  phone.shows(parts, text: text, on: :sender)
    and not phone.tab.bounding_box(css(parts, text: text))
      .overlaps(phone.tab.bounding_box(css(".keys")))
}

// The bare event leaves the page where it is.
fn land(phone: Screen) {
  phone.tab.fire_event("Skip ahead", "click")
  wait(400ms)
}

fn send_and_wait(phone: Screen, word: Str) {
  phone.tab.type(field, word)
  phone.tab.tap("Send")
  expect not phone.tab.is_focused(field)
  await_landing(phone.tab)
  wait(400ms)
}

test "floor 12 opens with the field, Send and the wanted words in view, and no keyboard" {
  (width, height) = each((844, 390), (568, 320), (740, 280), (932, 430))
  phone = open_phone(width, height, "/?floor=12")
  expect_strip(phone)
  for word in ["HIPS", "SUNG", "POND", "STAR"] { expect strip_says(phone, word) }
  expect not phone.tab.is_focused(field)
}

test "the largest and smallest phones have the strip, and show a machine with its note" {
  set_time_limit(120s)
  (width, height) = each((956, 440), (533, 320), (1000, 450))
  phone = open_phone(width, height, "/?floor=12")
  tab = phone.tab
  expect_strip(phone)
  for word in ["HIPS", "SUNG", "POND", "STAR"] { expect strip_says(phone, word) }

  tab.tap(machine(3))
  write(tab, "HOPS")
  expect phone.shows(".machine[aria-expanded=true]") and phone.shows("#note", on: :notepad)
  sentence = "From here, HOPS reaches Mr. Okoro as HIP, not HIPS."
  expect phone.shows(".sentence", text: sentence, on: :notepad)
}

test "at 667 by 375, the strip stays put on night 1, and Hint can be scrolled clear of it" {
  phone = open_phone(667, 375, "/?night=1")
  tab = phone.tab
  expect strip_says(phone, "CLUCK") and strip_says(phone, "WED")
  half_way = (tab.bounding_box(css(".office")).height - 375.0) / 2.0
  for distance in [half_way, 2000.0] {
    top = tab.bounding_box(css(".office")).y
    phone.scroll(distance)
    expect tab.bounding_box(css(".office")).y < top
    expect_strip(phone)
  }

  expect phone.shows("[aria-label='Hint for Mr. Okoro']")
  tab.tap("Hint for Mr. Okoro")
  expect tab.is_visible("Route for Mr. Okoro")
}

test "at 844 by 390, each verdict comes to the strip, and a screen reader hears it once" {
  set_time_limit(120s)
  phone = open_phone(844, 390, "/?floor=12")
  tab = phone.tab
  for (word, outcome) in [
    ("HOUSE", "Pop! HUASI isn’t a word here, so the canister burst."),
    ("CHIPS", "Delivered! Mr. Okoro got HIPS."),
  ] {
    send_and_wait(phone, word)
    expect_strip(phone)
    expect strip_says(phone, outcome) and tab.name_of(css("#word")) == field
    expect tab.count(role(:status), showing: outcome) == 1
    expect tab.attribute(css(".sender p", text: outcome), "aria-hidden") == "true"
  }

  expect verdict(tab) == "Delivered! Mr. Okoro got HIPS. WHIPS would have done too."
}

test "on a small phone, a refused word stays in the field, with the reason in the strip" {
  phone = open_phone(each(530, 568), 320, "/?floor=12")
  launch(phone.tab, "ZZZ")
  expect_strip(phone)
  expect phone.tab.value(field) == "ZZZ"
    and strip_says(phone, "ZZZ isn’t in the office dictionary.")
  expect strip_says(phone, "STAR")

  // A reason and a verdict together make the strip as tall as it gets.
  send_and_wait(phone, "house")
  launch(phone.tab, "wwwwww")
  expect_strip(phone)
  expect strip_says(phone, "WWWWWW isn’t in the office dictionary.")
  expect strip_says(phone, "Pop! HUASI isn’t a word here, so the canister burst.")
}

test "every floor and night opens with the strip, and ends with its last verdict there" {
  set_time_limit(4m)
  (width, height) = each((530, 280), (568, 280), (932, 430), (1000, 450))
  phone = open_phone(width, height, "/?floor=1")
  for shift in day_shifts() + [Shift.night(1), Shift.night(2), Shift.night(3)] {
    orders = shift.floor().puzzle.orders
    expect_strip(phone)
    for order in orders { expect strip_says(phone, order.wanted.upper_ascii()) }
    for order in orders {
      launch(phone.tab, order.sample)
      land(phone)
    }

    expect_strip(phone)
    outcome = phone.tab.texts(css(".outcome")).join("")
    expect verdict(phone.tab).starts_with(outcome) and strip_says(phone, outcome)
    expect phone.shows(".finished a", on: :notice)
    phone.tab.tap(css(".finished a"))
  }
}

test "everything can be scrolled clear of the strip, which stays put" {
  set_time_limit(4m)
  (width, height) = sizes[each(0..sizes.size)]
  phone = open_phone(width, height, "/?floor=12")
  store_moves(phone.tab, [:day(12)], four_hints + seven_words)
  launch(phone.tab, "wrong")
  land(phone)
  launch(phone.tab, "two words")

  parts = ".machine, .wall, .orders li, .orders button, .slip li, .slip p, .recent button"
  var were_clear = List.filled(phone.tab.count(css(parts)), false)
  expect phone.tab.count(css(".recent button")) == 7
  phone.scroll(-2000.0)
  for _ in 0..12 {
    expect_strip(phone)
    for i, is_clear in phone.in_view(parts) {
      if is_clear { were_clear[i] = true }
    }

    phone.scroll(60.0)
  }

  expect not were_clear.has(false)
  phone.tab.tap("HEALTH")
  expect phone.tab.texts(css(".slip .word")).first() == "HEALTH"
}

// The floors whose maze leaves less than the strip's 44 pixels were worked out by hand.
data Crowding { width: Int, height: Int, crowded_floors: List<Int> }

const crowdings = [
  Crowding { width: 1000, height: 450, crowded_floors: [] },
  Crowding { width: 530, height: 280, crowded_floors: [2, 5, 7, 8] },
  Crowding { width: 844, height: 390, crowded_floors: [] },
  Crowding { width: 932, height: 430, crowded_floors: [] },
  Crowding { width: 568, height: 320, crowded_floors: [2] },
  Crowding { width: 568, height: 280, crowded_floors: [2, 5, 7, 8] },
  Crowding { width: 844, height: 383, crowded_floors: [1, 2, 5, 6, 7, 8, 9, 10, 11, 12] },
  Crowding { width: 740, height: 280, crowded_floors: [1, 2, 3, 4, 5, 6, 7, 8, 9, 10, 11, 12] },
]

test "a flight is in full view, and the strip gives way only where both can't fit" {
  set_time_limit(4m)
  crowding = crowdings[each(0..crowdings.size)]
  phone = open_phone(crowding.width, crowding.height, "/?floor=1")
  for shift in day_shifts() {
    if shift != :day(1) { phone.tab.click("Up a floor") }

    // The page comes to the maze from above on one floor, and from below on the next.
    phone.scroll(if shift.number() % 2 == 0 { 2000.0 } else { -2000.0 })
    launch(phone.tab, shift.floor().puzzle.orders[0].sample)
    expect phone.shows("{whole_maze}, .tile")
    if crowding.crowded_floors.has(shift.number()) {
      expect strip_box(phone).y >= phone.window.height
    } else {
      expect_strip(phone)
    }

    land(phone)
    expect_strip(phone)
  }
}

// These are a station's widths on floors 1, 3 and 12, in pixels, from before there was a strip.
test "the signs on a sideways phone are no smaller than they've been" {
  set_time_limit(120s)
  (width, height, widths) = each(
    (530, 280, [57.9, 49.9, 43.9]),
    (568, 320, [62.2, 53.7, 47.1]),
    (740, 280, [72.9, 70.5, 55.4]),
    (844, 390, [90.4, 80.7, 68.7]),
    (932, 430, [90.4, 89.3, 68.7]),
    (1000, 450, [90.4, 90.4, 68.7]),
  )
  phone = open_phone(width, height, "/")
  for i, floor in [1, 3, 12] {
    phone.tab.visit("/?floor={floor}")
    expect phone.sign_width() >= widths[i]
    launch(phone.tab, "house")
    expect phone.sign_width() >= widths[i]
  }
}

test "a touch screen has the strip just from 530 to 1000 wide and up to 450 high" {
  set_time_limit(120s)
  var phone = open_phone(844, 390, "/?floor=12")
  for width in [529, 530, 567, 661, 761, 901, 933, 1000, 1001] {
    for height in [200, 280, 431, 450, 451] {
      phone.resize(width, height)
      is_phone = 530 <= width <= 1000 and height <= 450
      expect (phone.tab.count(css(".sideways")) == 1) == is_phone
      if is_phone { expect_strip(phone) }
    }
  }
}

test "no other device has the strip, and nor has a laptop's window that's as small" {
  set_time_limit(120s)
  device = each(Device.all)
  tab = open_on(device, "/")
  expect (tab.count(css(".sideways")) == 1) == (device == :phone_on_its_side)
  tab.resize(844, 390)
  expect (tab.count(css(".sideways")) == 1) == device.is_touched
}

test "turning the phone either way keeps what's typed, and leaves a notepad open" {
  var phone = open_phone(844, 390, "/?floor=6")
  tab = phone.tab
  phone.resize(390, 844)
  tab.type(field, "STR")
  phone.resize(844, 390)
  expect_strip(phone)
  expect tab.value(field) == "STR"

  tab.tap("Machine 3, clip first")
  tab.type("Word going in", "HA")
  for (width, height) in [(390, 844), (844, 390), (390, 844)] {
    phone.resize(width, height)
    expect tab.is_visible("Notepad for machine 3") and tab.value("Word going in") == "HA"
  }

  tab.tap("Close")
  expect tab.value(field) == "STR"
}

test "after a turn either way, the chosen machine is brought into view" {
  set_time_limit(120s)
  var phone = open_phone(568, 320, "/?floor=12")
  tab = phone.tab
  tab.tap(machine(each(1, 3, 12)))
  for note in ["bag", "sprang", "drawer", "strip"] { write(tab, note) }
  for (width, height) in [(320, 568), (568, 320)] {
    phone.scroll(2000.0)
    phone.resize(width, height)
    wait(400ms)
    expect phone.shows(".machine[aria-expanded=true]")
  }
}

test "after a turn either way, a flight is still in full view" {
  set_time_limit(120s)
  (long, short) = each((844, 390), (740, 280))
  var phone = open_phone(long, short, "/?floor=12")
  launch(phone.tab, "chips")
  for (width, height) in [(390, 740), (long, short)] {
    phone.resize(width, height)
    wait(400ms)
    expect phone.shows("{whole_maze}, .tile:not(.meddled)")
  }
}

test "whatever Tab goes to is clear of the strip" {
  phone = open_phone(each(530, 568), 280, "/?floor=12")
  phone.tab.tap(machine(1))
  phone.tab.press("escape")

  // That's twelve machines, and then four Hints.
  for _ in 0..16 {
    expect phone.shows(":focus")
    phone.tab.press("tab")
  }

  expect phone.tab.is_focused(field)
}
