import test_tabs { BoundingBox, BrowserTab, css, open_tab, wait }
import ./building/shift { day_shifts }
import ./playing { Device, is_within, launch, open_on, play }
import ./saves { four_hints, seven_words, store_moves }

with test_tabs

test "the first floor shows its machines, and what each desk wants" {
  tab = open_tab("/")
  expect tab.texts(css(".junction text")) == ["ends in", "S?"]
  expect tab.texts(css(".station .plate")) == ["reverse", "clip first"]
  expect tab.texts(css(".room .name")) == ["Miss Pym", "Mr. Okoro"]
  expect tab.texts(css(".room .wanted")) == ["RAIN", "STAR"]
}

test "every sign on the busiest floor says what its machine does" {
  tab = open_tab("/?floor=12")
  expect tab.texts(css(".junction text")).join(" ")
    == "starts with S? longer than 4? contains O? starts with A–M?"
  expect tab.texts(css(".station .plate")).join(", ")
    == "next vowel, clip last, clip first, trade, bump first, next vowel, replace, reverse"
  expect tab.texts(css(".station .letter")) == ["I", "O", "B", "P"]
}

test "on a phone, the tubes run downward and fit, with the field in reach" {
  tab = open_on(:phone, "/?floor=12")
  expect tab.attribute(css(".board > svg"), "viewBox") == "0 0 674 1232"
  expect not tab.overflows_horizontally(css("html"))
  field = tab.bounding_box(css("#word"))
  expect field.y + field.height <= 740.0

  launch(tab, "chips")
  (board, sender) = (tab.bounding_box(css(".board")), tab.bounding_box(css(".sender")))
  expect board.y >= 0.0 and board.y + board.height <= sender.y
  expect not tab.is_focused(css("#word"))
}

test "on a phone, the word is whole as it leaves the inlet" {
  tab = open_on(:phone, "/?floor=12")
  launch(tab, "chips")
  expect tab.bounding_box(css(".letters")).y >= tab.bounding_box(css(".board > svg")).y
}

test "on a small phone, the field doesn't cover the desks" {
  tab = open_on(:small_phone, "/?floor=12")
  play(tab, "rots")
  launch(tab, "chips")
  room = tab.bounding_boxes(css(".wall"))[0]
  expect room.y + room.height <= tab.bounding_box(css(".sender")).y
}

test "on a phone that's on its side, the top desk is on the screen during a flight" {
  tab = open_on(:phone_on_its_side, "/?floor=12")
  launch(tab, "chips")
  expect tab.bounding_boxes(css(".wall"))[0].y >= 0.0
}

fn expect_in_view(tab: BrowserTab, device: Device, selector: Str) {
  window = BoundingBox { x: 0.0, y: 0.0, width: F64(device.width), height: F64(device.height) }
  (picture, sender) = (tab.bounding_box(css(".board > svg")), tab.bounding_box(css(".sender")))
  for part in tab.bounding_boxes(css(selector)) {
    expect is_within(part, window) and is_within(part, picture) and not part.overlaps(sender)
  }
}

test "on every device and floor, the whole maze and the word are in view during a flight" {
  set_time_limit(4m)
  device = each(Device.all)
  tab = open_on(device, "/?floor=1")
  tab.set_frame_rate(5)
  store_moves(tab, day_shifts(), seven_words)

  for shift in day_shifts() {
    if shift != :day(1) { tab.click("Up a floor") }
    launch(tab, shift.floor().puzzle.orders[0].sample)
    expect_in_view(tab, device, ".inlet, .casing, .enamel, .wall, .tile")
  }

  // The busiest floor's flight is followed to its end. Only a clipped letter may fly out of view.
  while tab.count(css(".letters")) > 0 {
    expect_in_view(tab, device, ".wall, .tile:not(.meddled)")
    wait(400ms)
  }
}

test "on every device, a flight is in view with a hint and a Route on every order" {
  set_time_limit(120s)
  device = each(Device.all)
  tab = open_on(device, "/?floor=12")
  tab.set_frame_rate(2)
  store_moves(tab, [:day(12)], four_hints)
  tab.click("Route for Mrs. Rao")
  expect not tab.overflows_horizontally(css("html"))
  launch(tab, "chips")
  while tab.count(css(".letters")) > 0 {
    expect_in_view(tab, device, ".inlet, .wall")
    wait(2s)
  }
}

test "on a laptop, the busiest floor needs no scrolling" {
  tab = open_tab("/?floor=12")
  (width, height) = each((1280, 720), (1366, 650))
  tab.resize(width, height)
  expect tab.bounding_box(css(".office")).height <= F64(height)
  expect not tab.overflows_horizontally(css("html"))
}

test "the tubes are described in words too" {
  expect open_tab("/?floor=2").texts(css("section.sr-only li")) == [
    "Machine 1 asks: Does it contain the letter A? Yes leads to machine 2, and no to machine 3.",
    "Machine 2 will turn every A into O, and leads to Mr. Grubb.",
    "Machine 3 asks: Does it have more than 4 letters? Yes leads to machine 4, and no to machine 5.",
    "Machine 4 will clip off the last letter, and leads to Mrs. Rao.",
    "Machine 5 will move the first letter one on in the alphabet, and leads to Ms. Voss.",
  ]
}
