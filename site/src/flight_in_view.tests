// A flight stays in full view, whatever happens to the screen or the field meanwhile.
import random
import test_tabs { BrowserTab, css, wait }
import ./playing { expect_uncovered, field, launch, open_sized, play }

with test_tabs

// A desk's wall has the clerk's name in it.
const maze = ".inlet, .machine, .wall"

fn open_floor_12(width: Int, height: Int, is_touched: Bool) -> BrowserTab {
  tab = open_sized(width, height, is_touched, "/?floor=12")
  tab.set_frame_rate(5)
  tab
}

fn is_flying(tab: BrowserTab) -> Bool { tab.count(css(".letters")) > 0 }

fn watch_to_landing(tab: BrowserTab, width: Int, height: Int) {
  expect is_flying(tab)
  while is_flying(tab) {
    expect_uncovered(tab, width, height, maze)
    wait(2s)
  }
}

test "a tablet or a large phone can be turned either way in mid-flight" {
  set_time_limit(120s)
  (long, short) = each((960, 600), (1024, 768), (956, 440))
  (width, height) = each((long, short), (short, long))
  tab = open_floor_12(width, height, is_touched: true)
  launch(tab, "CHIPS")
  wait(500ms)
  tab.resize(height, width)
  watch_to_landing(tab, height, width)
}

test "at 320 by 568, an earlier refusal doesn't push the field over a flight" {
  set_time_limit(120s)
  tab = open_floor_12(320, 568, is_touched: true)
  play(tab, "CHIPS")
  launch(tab, "ZZZ")
  tab.tap("CHIPS")
  watch_to_landing(tab, 320, 568)
  expect tab.value(field) == "ZZZ"
}

// Each of these is drawn either way up. They run from a split screen to a large tablet.
const screens = [
  (340, 320), (412, 390), (568, 320), (640, 360), (740, 320), (844, 390), (956, 440), (1000, 450),
  (960, 600), (1024, 768), (1280, 720), (1366, 1024),
]

const refused_words: List<Text> = ["zzz", "wwwwww", "two words", "letters"]

type Upset = turn | resize | refusal

test "whatever turns, resizes and refusals come before or during a flight, the maze is in view" {
  set_time_limit(4m)
  (is_touched, seed) = (each(true, false), each(1..=3))
  var rng = random.new(seed), width = 320, height = 568
  tab = open_floor_12(width, height, is_touched)

  // A row of words to send again makes the field as tall as it gets.
  play(tab, "chips")
  for step in 0..40 {
    if step % 8 == 1 {
      tab.click("CHIPS")
      expect_uncovered(tab, width, height, maze)
    }

    match Upset.all[rng.below(Upset.all.size)] {
      :turn => (width, height) = (height, width)
      :resize => (width, height) = screens[rng.below(screens.size)]
      :refusal => {
        word = refused_words[rng.below(refused_words.size)]
        launch(tab, word)
        expect tab.value(field) == word and tab.texts(css("#complaint")) != [""]
      }
    }

    tab.resize(width, height)
    wait(200ms)
    if step % 8 > 0 {
      expect is_flying(tab)
      expect_uncovered(tab, width, height, maze)
    }

    if step % 8 == 7 { tab.click("Skip ahead") }
  }
}

test "on the narrowest screens of each layout, no reason for a refusal covers a flight" {
  set_time_limit(120s)
  (width, height) = each((320, 568), (320, 340), (530, 280), (320, 280))
  tab = open_floor_12(width, height, is_touched: true)
  launch(tab, "chips")
  for word in refused_words {
    launch(tab, word)
    expect is_flying(tab) and tab.is_visible(css("#complaint"))
    expect_uncovered(tab, width, height, maze)
  }
}
