// What can be read on an upright phone without scrolling, wherever on the page it's written.
import test_tabs { css, role, wait }
import ./building/shift { Shift }
import ./playing { await_landing, launch, verdict }
import ./rules/dictionary { Word, all_words }
import ./rules/puzzle { Puzzle }
import ./screen { Screen, open_screen }

with test_tabs

fn open_phone(width: Int, height: Int, address: Str) -> Screen {
  phone = open_screen(width, height, is_touched: true, address: address)
  phone.tab.set_frame_rate(10)
  phone
}

// The text is on the field's panel, in letters that are large enough, or else in its own place.
fn can_read(phone: Screen, text: Str) -> Bool {
  (tab, ticker, elsewhere) = (phone.tab, ".sender *", ".wanted, .orders *, .slip *")
  is_on_ticker = tab.is_visible(css(ticker, text: text))
    and phone.shows(ticker, text: text, on: :sender)
    and tab.bounding_boxes(css(ticker, text: text)).any(part => part.height >= 14.0)
  is_on_ticker
    or (tab.is_visible(css(elsewhere, text: text))
      and phone.in_view(elsewhere, text: text).has(true))
}

fn desks_in_view(phone: Screen) -> Int { phone.in_view(".wall").count(is_in_view => is_in_view) }

fn send_and_wait(phone: Screen, word: Str) {
  launch(phone.tab, word)
  await_landing(phone.tab)
  wait(200ms)
}

test "at 375 by 667, floor 12 opens with its wanted words in view" {
  phone = open_phone(375, 667, "/?floor=12")
  for word in ["HIPS", "SUNG", "POND", "STAR"] { expect can_read(phone, word) }
}

test "at 375 by 667, a burst's verdict is in view with the desks" {
  phone = open_phone(375, 667, "/?floor=12")
  send_and_wait(phone, "house")
  expect can_read(phone, "Pop! HUASI isn’t a word here, so the canister burst.")
  expect desks_in_view(phone) == 4
}

test "at 320 by 568, floor 6 opens with its wanted words in view" {
  phone = open_phone(320, 568, "/?floor=6")
  for word in ["ERA", "SIP", "BELL"] { expect can_read(phone, word) }
}

test "at 320 by 568, a delivery's verdict is in view with the desks" {
  phone = open_phone(320, 568, "/?floor=6")
  send_and_wait(phone, "share")
  expect can_read(phone, "Delivered! Mr. Grubb got ERA.")
  expect desks_in_view(phone) == 3
}

test "the delivery that finishes a floor leaves the desks in view, and the way on too" {
  phone = open_phone(320, 568, "/?floor=10")
  send_and_wait(phone, "folly")
  send_and_wait(phone, "tens")
  expect desks_in_view(phone) == 2
  expect can_read(phone, "Delivered! Old Finch got SNIP.")
  expect phone.tab.is_focused("Up to floor 11")
  expect phone.shows(".finished a", on: :notice)
}

test "a complaint under the field doesn't push the verdict over the desks" {
  phone = open_phone(320, 568, "/?floor=12")
  send_and_wait(phone, "house")
  launch(phone.tab, "two words")
  phone.tab.click("HOUSE")
  wait(5s)
  expect can_read(phone, "Send one word, in letters from A to Z.")
  expect_verdict(phone, 4)
}

// These are the corners of the range of phones, and a common one inside it.
const sizes = [(320, 568), (320, 800), (390, 568), (390, 800), (375, 667)]

fn expect_wanted_words(phone: Screen, puzzle: Puzzle) {
  for order in puzzle.orders { expect can_read(phone, order.wanted.upper_ascii()) }
  expect not phone.scrolls_sideways()
}

fn expect_verdict(phone: Screen, desks: Int) {
  // This leaves out a delivery's list of other answers, which may need a scroll.
  told = verdict(phone.tab)
  outcome = if told.starts_with("Delivered!") {
    (clerk, rest) = told.cut_text(" got ")
    "{clerk} got {(rest else "").cut('.').0}."
  } else {
    told
  }

  expect can_read(phone, outcome) and desks_in_view(phone) == desks

  // A screen reader hears it from the slip, and doesn't come across it anywhere else.
  expect phone.tab.count(role(:status), showing: outcome) == 1
  expect phone.tab.count(
    css(".sender :not([aria-hidden=true], [aria-hidden=true] *)", text: outcome)
  ) == 0
}

fn burst_and_miss(puzzle: Puzzle) -> List<Word> {
  burst = all_words()
    .first_where(word => puzzle.maze.send(word).ending is :burst(scraps) and scraps.size >= 5)
  miss = all_words().first_where(
    word => puzzle.maze.send(word).ending is :arrived(_, _) and puzzle.filled_desk(word) is none
  )
  [burst else panic("no long word bursts"), miss else panic("no word misses")]
}

test "on every upright phone, each floor and night shows what's wanted, and then each verdict" {
  set_time_limit(4m)
  (width, height) = sizes[each(0..sizes.size)]
  first = each(Shift.day(1), Shift.day(6), Shift.day(11))
  phone = open_phone(width, height, "/{first.address()}")
  tab = phone.tab
  var shift = first
  for _ in 0..5 {
    puzzle = shift.floor().puzzle
    expect_wanted_words(phone, puzzle)

    // The last delivery finishes the floor.
    for i, word in burst_and_miss(puzzle) + puzzle.orders.map(order => order.sample) {
      launch(tab, word)

      // A click scrolls to its button, as a player would, where the bare event leaves the page be.
      if (i + shift.number()) % 2 == 0 {
        tab.click("Skip ahead")
      } else {
        tab.fire_event("Skip ahead", "click")
      }

      wait(200ms)
      expect_verdict(phone, puzzle.orders.size)
    }

    expect phone.shows(".finished a", on: :notice)
    tab.click(css(".finished a"))
    shift = shift.next() else panic("there's no next shift")
  }
}

// The last number is a station's width, in pixels.
test "the signs on an upright phone are no smaller than they've been" {
  (width, height, floor, least) =
    each((320, 568, 1, 50.8), (320, 568, 12, 43.4), (375, 667, 12, 53.7), (390, 800, 12, 67.5))
  phone = open_phone(width, height, "/?floor={floor}")
  expect phone.sign_width() >= least
  send_and_wait(phone, "house")
  expect phone.sign_width() >= least
}
