// What can be read on an upright phone without scrolling, wherever on the page it's written.
import test_tabs { BoundingBox, BrowserTab, becomes_true, css, wait }
import ./playing { is_within, launch, open_sized, verdict }

with test_tabs

data Phone { tab: BrowserTab, window: BoundingBox }

fn open_phone(width: Int, height: Int, address: Str) -> Phone {
  tab = open_sized(width, height, is_touched: true, address: address)
  tab.set_frame_rate(10)
  Phone { tab, window: BoundingBox { x: 0.0, y: 0.0, width: F64(width), height: F64(height) } }
}

// The field's panel lies over the rest of the page, and so may the line of congratulation.
fn Phone.is_clear(self, part: BoundingBox) -> Bool {
  covers = @tab.bounding_boxes(css(".sender, .finished"))
  is_within(part, @window) and not covers.any(cover => cover.overlaps(part))
}

fn Phone.boxes(self, selector: Str, text: Str) -> List<BoundingBox> {
  target = css(selector, text: text)
  if @tab.is_visible(target) { @tab.bounding_boxes(target) } else { [] }
}

fn Phone.can_read(self, text: Str) -> Bool {
  @boxes(".sender *", text).any(part => is_within(part, @window) and part.height >= 14.0)
    or @boxes(".wanted, .orders *, .slip *", text).any(part => @is_clear(part))
}

fn Phone.desks_in_view(self) -> Int {
  @tab.bounding_boxes(css(".wall")).count(desk => @is_clear(desk))
}

fn Phone.send_and_wait(self, word: Str) {
  launch(@tab, word)
  expect becomes_true(30s, () => verdict(@tab) != "")
  wait(200ms)
}

test "at 375 by 667, floor 12 opens with its wanted words in view" {
  phone = open_phone(375, 667, "/?floor=12")
  for word in ["HIPS", "SUNG", "POND", "STAR"] { expect phone.can_read(word) }
}

test "at 375 by 667, a burst's verdict is in view with the desks" {
  phone = open_phone(375, 667, "/?floor=12")
  phone.send_and_wait("house")
  expect phone.can_read("Pop! HUASI isn’t a word here, so the canister burst.")
  expect phone.desks_in_view() == 4
}

test "at 320 by 568, floor 6 opens with its wanted words in view" {
  phone = open_phone(320, 568, "/?floor=6")
  for word in ["ERA", "SIP", "BELL"] { expect phone.can_read(word) }
}

test "at 320 by 568, a delivery's verdict is in view with the desks" {
  phone = open_phone(320, 568, "/?floor=6")
  phone.send_and_wait("share")
  expect phone.can_read("Delivered! Mr. Grubb got ERA.")
  expect phone.desks_in_view() == 3
}

test "the delivery that finishes a floor leaves the desks in view, and the way on too" {
  phone = open_phone(320, 568, "/?floor=10")
  phone.send_and_wait("folly")
  phone.send_and_wait("tens")
  expect phone.desks_in_view() == 2
  expect phone.can_read("Delivered! Old Finch got SNIP.")
  expect phone.tab.is_focused("Up to floor 11")
  expect is_within(phone.tab.bounding_box("Up to floor 11"), phone.window)
}
