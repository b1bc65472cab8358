// Where the keys go after a button has been pressed.
import test_tabs { BrowserTab, becomes_true, css, wait }
import ../playing { open_sized, orders, press_keys, verdict }

with test_tabs

fn hints(tab: BrowserTab) -> List<Text> { tab.texts(css(".orders .hint")) }

fn stars(tab: BrowserTab) -> List<Text> { tab.texts(css(".orders .stars")) }

fn open_with_mouse(width: Int, height: Int, address: Str) -> BrowserTab {
  tab = open_sized(width, height, is_touched: false, address: address)
  tab.set_frame_rate(5)

  // Measuring moves the test to Chromium, which has the last word on where the focus goes.
  expect tab.bounding_box(css("#word")).width > 0.0
  tab
}

fn enter(tab: BrowserTab, word: Str) {
  press_keys(tab, word)
  tab.press("enter")
}

fn await_landing(tab: BrowserTab) { expect becomes_true(30s, () => verdict(tab) != "") }

test "an answer that's typed after a click on Hint is sent, and costs no second star" {
  (width, height) = each((1280, 720), (720, 780))
  tab = open_with_mouse(width, height, "/?floor=1")
  tab.click("Hint for Miss Pym")
  expect hints(tab) == ["Try T _ _ _ _"]
  wait(2s)
  if each(false, true) { tab.click("Route for Miss Pym") }
  enter(tab, "train")
  expect hints(tab) == ["Try T _ _ _ _"]
  await_landing(tab)
  expect verdict(tab).starts_with("Delivered! Miss Pym got RAIN.") and stars(tab) == ["★★☆"]
  tab.reload()
  expect stars(tab) == ["★★☆"]
}

test "the next word can be typed after a click on Send, or on a word to send again" {
  tab = open_with_mouse(1280, 720, "/?floor=1")
  press_keys(tab, "house")
  tab.click("Send")
  await_landing(tab)
  expect verdict(tab) == "Pop! OUSE isn’t a word here, so the canister burst."
  enter(tab, "train")
  await_landing(tab)
  expect orders(tab)[0] == "Miss Pym has RAIN, from TRAIN"

  tab.click("HOUSE")
  await_landing(tab)
  enter(tab, "rats")
  await_landing(tab)
  expect orders(tab)[1] == "Mr. Okoro has STAR, from RATS" and stars(tab) == ["★★★", "★★★"]
}

test "the next word can be typed after Skip ahead, and Hint can be pressed twice by keyboard" {
  tab = open_with_mouse(1280, 720, "/?floor=12")
  enter(tab, "house")
  tab.click("Skip ahead")
  enter(tab, "chips")
  await_landing(tab)
  expect orders(tab)[0] == "Mr. Okoro has HIPS, from CHIPS"

  for _ in 0..3 { tab.press("shift+tab") }
  expect tab.is_focused("Hint for Mrs. Rao")
  tab.press("enter")
  wait(1s)
  tab.press("enter")
  expect hints(tab) == ["Try WRO _ _"]
}
