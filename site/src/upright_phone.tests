// What can be read on an upright phone without scrolling, wherever on the page it's written.
import test_tabs { BoundingBox, BrowserTab, becomes_true, css, role, wait }
import ./building/shift { Shift }
import ./playing { is_within, launch, open_sized, verdict }
import ./rules/dictionary { Word, all_words }
import ./rules/puzzle { Puzzle }

with test_tabs

data Phone { tab: BrowserTab, window: BoundingBox }

fn open_phone(width: Int, height: Int, address: Str) -> Phone {
  tab = open_sized(width, height, is_touched: true, address: address)
  tab.set_frame_rate(10)
  Phone { tab, window: BoundingBox { x: 0.0, y: 0.0, width: F64(width), height: F64(height) } }
}

// The field's panel lies over the rest of the page, and so may the line of congratulation.
fn Phone.is_clear(self, part: BoundingBox) -> Bool {
  covers = @tab.bounding_boxes(css(".sender, .finished"))
  is_within(part, @window) and not covers.any(cover => cover.overlaps(part))
}

fn Phone.boxes(self, selector: Str, text: Str) -> List<BoundingBox> {
  target = css(selector, text: text)
  if @tab.is_visible(target) { @tab.bounding_boxes(target) } else { [] }
}

fn Phone.can_read(self, text: Str) -> Bool {
  @boxes(".sender *", text).any(part => is_within(part, @window) and part.height >= 14.0)
    or @boxes(".wanted, .orders *, .slip *", text).any(part => @is_clear(part))
}

fn Phone.desks_in_view(self) -> Int {
  @tab.bounding_boxes(css(".wall")).count(desk => @is_clear(desk))
}

fn Phone.send_and_wait(self, word: Str) {
  launch(@tab, word)
  expect becomes_true(30s, () => verdict(@tab) != "")
  wait(200ms)
}

test "at 375 by 667, floor 12 opens with its wanted words in view" {
  phone = open_phone(375, 667, "/?floor=12")
  for word in ["HIPS", "SUNG", "POND", "STAR"] { expect phone.can_read(word) }
}

test "at 375 by 667, a burst's verdict is in view with the desks" {
  phone = open_phone(375, 667, "/?floor=12")
  phone.send_and_wait("house")
  expect phone.can_read("Pop! HUASI isn’t a word here, so the canister burst.")
  expect phone.desks_in_view() == 4
}

test "at 320 by 568, floor 6 opens with its wanted words in view" {
  phone = open_phone(320, 568, "/?floor=6")
  for word in ["ERA", "SIP", "BELL"] { expect phone.can_read(word) }
}

test "at 320 by 568, a delivery's verdict is in view with the desks" {
  phone = open_phone(320, 568, "/?floor=6")
  phone.send_and_wait("share")
  expect phone.can_read("Delivered! Mr. Grubb got ERA.")
  expect phone.desks_in_view() == 3
}

test "the delivery that finishes a floor leaves the desks in view, and the way on too" {
  phone = open_phone(320, 568, "/?floor=10")
  phone.send_and_wait("folly")
  phone.send_and_wait("tens")
  expect phone.desks_in_view() == 2
  expect phone.can_read("Delivered! Old Finch got SNIP.")
  expect phone.tab.is_focused("Up to floor 11")
  expect is_within(phone.tab.bounding_box("Up to floor 11"), phone.window)
}

test "a complaint under the field doesn't push the verdict over the desks" {
  phone = open_phone(320, 568, "/?floor=12")
  phone.send_and_wait("house")
  launch(phone.tab, "two words")
  phone.tab.click("HOUSE")
  wait(5s)
  expect phone.can_read("Send one word, in letters from A to Z.")
  phone.expect_verdict(4)
}

// These are the corners of the range of phones, and a common one inside it.
const sizes = [(320, 568), (320, 800), (390, 568), (390, 800), (375, 667)]

fn Phone.expect_wanted_words(self, puzzle: Puzzle) {
  for order in puzzle.orders { expect @can_read(order.wanted.upper_ascii()) }
  expect not @tab.overflows_horizontally(css("html"))
}

fn Phone.expect_verdict(self, desks: Int) {
  // This leaves out a delivery's list of other answers, which may need a scroll.
  told = verdict(@tab)
  outcome = if told.starts_with("Delivered!") {
    (clerk, rest) = told.cut_text(" got ")
    "{clerk} got {(rest else "").cut('.').0}."
  } else {
    told
  }

  expect @can_read(outcome) and @desks_in_view() == desks

  // A screen reader hears it from the slip, and doesn't come across it anywhere else.
  expect @tab.count(role(:status), showing: outcome) == 1
  expect @tab.count(css(".sender :not([aria-hidden=true], [aria-hidden=true] *)", text: outcome))
    == 0
}

fn burst_and_miss(puzzle: Puzzle) -> List<Word> {
  burst = all_words()
    .first_where(word => puzzle.maze.send(word).ending is :burst(scraps) and scraps.size >= 5)
  miss = all_words().first_where(
    word => puzzle.maze.send(word).ending is :arrived(_, _) and puzzle.filled_desk(word) is none
  )
  [burst else panic("no long word bursts"), miss else panic("no word misses")]
}

test "on every upright phone, each floor and night shows what's wanted, and then each verdict" {
  set_time_limit(4m)
  (width, height) = sizes[each(0..sizes.size)]
  first = each(Shift.day(1), Shift.day(6), Shift.day(11))
  phone = open_phone(width, height, "/{first.address()}")
  tab = phone.tab
  var shift = first
  for _ in 0..5 {
    puzzle = shift.floor().puzzle
    phone.expect_wanted_words(puzzle)

    // The last delivery finishes the floor.
    for i, word in burst_and_miss(puzzle) + puzzle.orders.map(order => order.sample) {
      launch(tab, word)

      // A click scrolls to its button, as a player would, where the bare event leaves the page be.
      if (i + shift.number()) % 2 == 0 {
        tab.click("Skip ahead")
      } else {
        tab.fire_event("Skip ahead", "click")
      }

      wait(200ms)
      phone.expect_verdict(puzzle.orders.size)
    }

    expect is_within(tab.bounding_box(css(".finished a")), phone.window)
    tab.click(css(".finished a"))
    shift = shift.next() else panic("there's no next shift")
  }
}

// The last number is a station's width, in pixels.
test "the signs on an upright phone are no smaller than they've been" {
  (width, height, floor, least) =
    each((320, 568, 1, 50.8), (320, 568, 12, 43.4), (375, 667, 12, 53.7), (390, 800, 12, 67.5))
  phone = open_phone(width, height, "/?floor={floor}")
  expect phone.tab.bounding_boxes(css(".casing"))[0].width >= least
  phone.send_and_wait("house")
  expect phone.tab.bounding_boxes(css(".casing"))[0].width >= least
}
