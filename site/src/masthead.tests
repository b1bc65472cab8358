import test_tabs { BrowserTab, css, open_tab, wait }
import ./building/floors { day_floors }
import ./building/shift { Shift, day_shifts }
import ./playing { field, launch, open_muted, orders, play, slip }
import ./screen { Screen, is_within, open_screen }

with test_tabs

fn indicator(tab: BrowserTab) -> Text { tab.texts(css(".indicator")).join("") }

test "the lift goes up and down, and Back undoes it" {
  tab = open_muted("/")
  expect tab.attribute(css(".lift:first-child"), "aria-disabled") == "true"
  tab.click("Up a floor")
  tab.click("Up a floor")
  expect indicator(tab) == "Floor 3 Accounts"
  tab.click("Down a floor")
  expect orders(tab).size == 3
  tab.back()
  expect indicator(tab) == "Floor 3 Accounts"
}

test "an address that names no floor opens the first" {
  expect indicator(open_muted(each("/?floor=13", "/?floor=x", "/?night=0")))
    == "Floor 1 The Mail Room"
}

test "a link that names a floor and a night opens the night, if there's such a night" {
  expect indicator(open_muted("/?floor=3&night=2")).starts_with("Night 2 ")
  expect indicator(open_muted("/?floor=3&night=0")) == "Floor 3 Accounts"
}

test "the last night can be opened, and the lift goes no higher" {
  tab = open_muted("/?night=999999999")
  expect tab.texts(css(".room .wanted")) == ["CLOWN", "TYING", "SPURT"]
  expect tab.attribute("Up a floor", "aria-disabled") == "true"
}

test "finishing a floor offers the next, which is where the page then opens" {
  tab = open_muted("/")
  play(tab, "rats")
  expect not tab.is_visible("Every order is filled!")
  tab.click("Hint for Miss Pym")
  play(tab, "train")
  expect tab.is_visible("Every order is filled!") and tab.is_focused("Up to floor 2")
  expect tab.texts(css(".finished .stars")) == ["★★★★★☆"] and tab.count(css(".confetti")) == 1
  expect indicator(tab) == "Floor 1 The Mail Room"
  tab.reload()
  expect indicator(tab) == "Floor 2 The Typing Pool"
  tab.click("Down a floor")
  expect tab.is_visible("Every order is filled!") and tab.count(css(".confetti")) == 0
}

test "finishing the top floor offers the night shift, and the lift goes back down from there" {
  tab = open_muted("/?floor=12")
  for word in ["CHIPS", "WRONG", "BEND", "ROTS"] { play(tab, word) }
  expect tab.is_visible("Every order on the top floor is filled!")
  expect tab.name_of(css(".finished .stars")) == "12 of 12 stars"
  tab.click("Start the night shift")
  expect tab.title() == "Night 1 · The Meddling Message Tubes"
  tab.click("Down a floor")
  expect indicator(tab).starts_with("Floor 12 ")
}

test "leaving in mid-flight keeps the delivery, and brings nothing along" {
  tab = open_muted("/")
  launch(tab, "rats")
  tab.type(field, "half")
  wait(1s)
  tab.click("Up a floor")
  expect slip(tab) == "" and tab.value(field) == "" and tab.count(css(".letters")) == 0
  tab.click("Down a floor")
  expect orders(tab)[1] == "Mr. Okoro has STAR, from RATS"
}

test "the directory shows each floor's stars, and goes to the one that's picked" {
  tab = open_muted("/?floor=2")
  tab.click("Hint for Mrs. Rao")
  for word in ["frozen", "valley", "food"] { play(tab, word) }
  tab.click("Down a floor")
  play(tab, "rats")
  tab.click("Directory")
  expect tab.texts(css("dialog .stars"))[9..] == ["☆☆☆☆☆☆", "★★★★★★★★☆", "★★★☆☆☆"]
  expect tab.texts(css("dialog a:has(.done) b")) == ["2"]
  tab.click(css(`dialog a[href="?floor=5"]`))
  expect indicator(tab) == "Floor 5 Personnel" and tab.count(css("dialog")) == 0
}

test "two tabs playing at once both keep their deliveries" {
  (one, other) = (open_muted("/"), open_muted("/"))
  launch(one, "rats")
  launch(other, "grain")
  wait(6s)
  expect orders(one) == ["Miss Pym has RAIN, from GRAIN", "Mr. Okoro has STAR, from RATS"]
  expect orders(other) == orders(one)
}

test "the whole building can be played through, and then the night shift" {
  set_time_limit(120s)
  tab = open_muted("/")

  for floor in day_floors() {
    for order in floor.puzzle.orders { play(tab, order.sample) }
    tab.click(css(".finished a"))
  }

  expect tab.address() == "/?night=1"
  expect orders(tab) == ["Miss Pym wants CLUCK", "Mr. Okoro wants WED"]
  play(tab, "block")
  play(tab, "rowed")
  expect tab.is_visible("On to night 2")
  tab.visit("/")
  expect indicator(tab).starts_with("Night 2 ")
}

test "the sound can be turned off, and stays off" {
  tab = open_tab("/")
  expect tab.attribute("Sound", "aria-pressed") == "true"
  tab.click("Sound")
  tab.reload()
  expect tab.attribute("Sound", "aria-pressed") == "false"
}

test "starting over asks first, and then clears everything" {
  tab = open_muted("/")
  tab.click("Hint for Miss Pym")
  play(tab, "rats")
  tab.click("Directory")
  tab.click("Start over…")
  tab.click("Cancel")
  expect orders(tab)[1] == "Mr. Okoro has STAR, from RATS"
  tab.click("Start over…")
  tab.click("Clear it all")
  expect orders(tab) == ["Miss Pym wants RAIN", "Mr. Okoro wants STAR"]
  expect slip(tab) == "" and tab.count(css(".hint, dialog")) == 0
}

test "a shared link gives a friend the same puzzle, whatever either has played" {
  set_time_limit(120s)
  mine = open_muted("/?night=999999997")
  play(mine, "stab")
  mine.click("Up a floor")
  expect mine.address() == "/?night=999999998"

  friends = open_tab(mine.address(), browser: "a friend's")
  expect indicator(friends) == "Night 999999998 Foreign Sales"
  expect friends.texts(css(".room .wanted")) == ["BILLS", "ILL", "MIME"]
  expect friends.texts(css(".stage")) == mine.texts(css(".stage"))
}

// The number has to be inside the indicator, which cuts off what it has no room for.
fn expect_whole_lift(screen: Screen, name: Str) {
  tab = screen.tab
  [down, shown, up] = tab.bounding_boxes(css("nav > *")) else panic("the lift has three parts")
  expect screen.shows(".lift") and down.width >= 36.0 and up.width >= 36.0
  expect not shown.overlaps(down) and not shown.overlaps(up)
  expect is_within(tab.bounding_box(css(".indicator b", text: name)), shown)
  expect not screen.scrolls_sideways()
}

test "on a small phone, a night's number and both of the lift's buttons are whole" {
  set_time_limit(120s)
  (width, height, night) = each((320, 568, 25), (320, 568, 999999997), (360, 640, 999999997))
  phone = open_screen(width, height, is_touched: true, address: "/?night={night}")
  expect_whole_lift(phone, "Night {night}")
  if night == 25 {
    expect phone.tab.texts(css(".goals b")) == ["EVER", "MESH", "SANG"]
    expect phone.shows(".goals b", on: :sender)
  }
}

// The widths are the narrowest, and those on both sides of each change in the masthead's layout.
test "at any width, under any name, the lift is whole and the page doesn't scroll sideways" {
  set_time_limit(4m)

  // Nights in a row go through the floors' titles, and the last ones have the longest numbers.
  shifts = each(day_shifts(), List.filled_by(12, i => Shift.night(999_999_988 + i)))
  var screen = open_screen(320, 568, is_touched: true, address: "/{shifts[0].address()}")
  tab = screen.tab
  for i, shift in shifts {
    if i > 0 { tab.click("Up a floor") }
    for width in [1181, 1180, 761, 760, 360, 320] {
      screen.resize(width, 568)
      expect_whole_lift(screen, shift.name())

      // A title that doesn't fit is cut short, and doesn't spill over the buttons.
      expect not tab.overflows_horizontally(css(".indicator"))
    }
  }
}
