// A flight stays in full view, whatever happens to the screen or the field meanwhile.
import test_tabs { BrowserTab, css, wait }
import ./playing { expect_uncovered, field, launch, open_sized, play }

with test_tabs

// A desk's wall has the clerk's name in it.
const maze = ".inlet, .machine, .wall"

fn open_floor_12(width: Int, height: Int, is_touched: Bool) -> BrowserTab {
  tab = open_sized(width, height, is_touched, "/?floor=12")
  tab.set_frame_rate(5)
  tab
}

fn is_flying(tab: BrowserTab) -> Bool { tab.count(css(".letters")) > 0 }

fn watch_to_landing(tab: BrowserTab, width: Int, height: Int) {
  expect is_flying(tab)
  while is_flying(tab) {
    expect_uncovered(tab, width, height, maze)
    wait(2s)
  }
}

test "a tablet or a large phone can be turned either way in mid-flight" {
  set_time_limit(120s)
  (long, short) = each((960, 600), (1024, 768), (956, 440))
  (width, height) = each((long, short), (short, long))
  tab = open_floor_12(width, height, is_touched: true)
  launch(tab, "CHIPS")
  wait(500ms)
  tab.resize(height, width)
  watch_to_landing(tab, height, width)
}

test "at 320 by 568, an earlier refusal doesn't push the field over a flight" {
  set_time_limit(120s)
  tab = open_floor_12(320, 568, is_touched: true)
  play(tab, "CHIPS")
  launch(tab, "ZZZ")
  tab.tap("CHIPS")
  watch_to_landing(tab, 320, 568)
  expect tab.value(field) == "ZZZ"
}
