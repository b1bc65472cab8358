// Where the keys go after a button has been pressed.
import test_tabs { BrowserTab, css, wait }
import ./playing {
  Device, Press, await_landing, field, hints, launch, machine, notes, open_on, open_sized, orders,
  press, press_keys, sentences, slip, stars, verdict,
}
import ./saving { saved_logbook, store_moves }

with test_tabs

fn open_with_mouse(width: Int, height: Int, address: Str) -> BrowserTab {
  tab = open_sized(width, height, is_touched: false, address: address)
  tab.set_frame_rate(5)

  // Measuring moves the test to Chromium, which has the last word on where the focus goes.
  expect tab.bounding_box(css("#word")).width > 0.0
  tab
}

fn enter(tab: BrowserTab, word: Str) {
  press_keys(tab, word)
  tab.press("enter")
}

test "an answer that's typed after a click on Hint is sent, and costs no second star" {
  (width, height) = each((1280, 720), (720, 780))
  tab = open_with_mouse(width, height, "/?floor=1")
  tab.click("Hint for Miss Pym")
  expect hints(tab) == ["Try T _ _ _ _"]
  wait(2s)
  if each(false, true) { tab.click("Route for Miss Pym") }
  enter(tab, "train")
  expect hints(tab) == ["Try T _ _ _ _"]
  await_landing(tab)
  expect verdict(tab).starts_with("Delivered! Miss Pym got RAIN.") and stars(tab) == ["★★☆"]
  tab.reload()
  expect stars(tab) == ["★★☆"]
}

test "the next word can be typed after a click on Send, or on a word to send again" {
  tab = open_with_mouse(1280, 720, "/?floor=1")
  press_keys(tab, "house")
  tab.click("Send")
  await_landing(tab)
  expect verdict(tab) == "Pop! OUSE isn’t a word here, so the canister burst."
  enter(tab, "train")
  await_landing(tab)
  expect orders(tab)[0] == "Miss Pym has RAIN, from TRAIN"

  tab.click("HOUSE")
  await_landing(tab)
  enter(tab, "rats")
  await_landing(tab)
  expect orders(tab)[1] == "Mr. Okoro has STAR, from RATS" and stars(tab) == ["★★★", "★★★"]
}

test "the next word can be typed after Skip ahead, and Hint can be pressed twice by keyboard" {
  tab = open_with_mouse(1280, 720, "/?floor=12")
  enter(tab, "house")
  tab.click("Skip ahead")
  enter(tab, "chips")
  await_landing(tab)
  expect orders(tab)[0] == "Mr. Okoro has HIPS, from CHIPS"

  for _ in 0..3 { tab.press("shift+tab") }
  expect tab.is_focused("Hint for Mrs. Rao")
  tab.press("enter")
  wait(1s)
  tab.press("enter")
  expect hints(tab) == ["Try WRO _ _"]
}

// Three presses of Hint use it up, and the last one disables it under the pointer.
const buttons: List<Text> = [
  "Hint for Miss Pym",
  "Route for Mr. Okoro",
  "Hint for Miss Pym",
  "Send",
  "HOUSE",
  "Skip ahead",
  "Hint for Miss Pym",
]

test "however a button is pressed, the word that's typed next is sent, and costs no star" {
  set_time_limit(120s)
  (device, how) = (each(Device.laptop, Device.tablet), each(Press.all))
  tab = open_on(device, "/?floor=1")
  tab.set_frame_rate(2)
  store_moves(tab, [:day(1)], [:hint(1), :send("house")])
  var hints_asked = 1
  for i, button in buttons {
    if button == "Skip ahead" { launch(tab, "house") }
    tab.focus(css("#board"))
    press(tab, how, button)
    if button.starts_with("Hint") and how != :slide_off { hints_asked += 1 }
    wait(1s)

    // The field takes the focus for a mouse's click, and never for a key or on a touch screen.
    expect tab.is_focused(field) == (how == :click and not device.is_touched)

    word = ["pots", "mouse"][i % 2]
    enter(tab, word)
    expect saved_logbook(tab, :day(1)).total_hints() == hints_asked
      and slip(tab) == "you sent | {word.upper_ascii()}"
    await_landing(tab)
  }
}

test "once a pointer has been on Hint, Enter takes no hint, even with the word typed beforehand" {
  set_time_limit(120s)
  (device, how) =
    (each(Device.laptop, Device.tablet), each(Press.click, Press.tap, Press.slide_off))
  tab = open_on(device, "/?floor=1")
  tab.type(field, "train")
  press(tab, how, "Hint for Miss Pym")
  wait(1s)

  // A touch screen puts its keyboard away, so that the route can be seen.
  expect tab.is_focused(field) != device.is_touched
  tab.press("enter")
  expect saved_logbook(tab, :day(1)).total_hints() == if how == :slide_off { 0 } else { 1 }
}

test "a word can still be typed when Skip ahead finishes the floor, and the way on has the focus" {
  tab = open_with_mouse(1280, 720, "/?floor=1")
  for word in ["rats", "train"] {
    enter(tab, word)
    tab.click("Skip ahead")
  }

  expect tab.is_focused("Up to floor 2")
  enter(tab, "brain")
  expect slip(tab) == "you sent | BRAIN"
}

test "stray letters go to an open notepad, but a click on Hint still leads to the field" {
  tab = open_with_mouse(1280, 720, "/?floor=1")
  tab.click(machine(2))
  tab.focus("Hint for Miss Pym")
  tab.press("ctrl+c")
  expect tab.is_focused("Hint for Miss Pym")
  enter(tab, "rats")
  expect notes(tab) == ["RATS ticked"] and hints(tab).is_empty()

  tab.click("Hint for Miss Pym")
  enter(tab, "train")
  expect slip(tab) == "you sent | TRAIN"
}

test "letters that are typed in a dialog stay out of the field, and those after it go in" {
  tab = open_with_mouse(1280, 720, "/?floor=1")
  tab.click("How to play")
  press_keys(tab, "rats")
  tab.press("escape")
  expect tab.value(field) == ""
  enter(tab, "train")
  expect slip(tab) == "you sent | TRAIN"
}

test "a word that's typed after a click on Erase is a note, and isn't sent" {
  tab = open_with_mouse(1280, 720, "/?floor=1")
  tab.click(machine(2))
  enter(tab, "rats")
  tab.click("Erase RATS")
  enter(tab, "pots")
  expect notes(tab) == ["POTS crossed"] and slip(tab) == ""
  expect sentences(tab) == ["From here, POTS reaches Mr. Okoro as STOP, not STAR."]
}

test "giving the field the focus doesn't scroll the page" {
  tab = open_with_mouse(960, 400, "/?floor=12")
  tab.scroll_by(css("html"), 0.0, -2000.0)
  tab.scroll_by(css("html"), 0.0, tab.bounding_box("Hint for Mr. Okoro").y - 370.0)
  board = tab.bounding_box(css(".board"))
  expect tab.bounding_box(field).y + tab.bounding_box(field).height > 400.0
  tab.click("Hint for Mr. Okoro")
  expect tab.is_focused(field) and tab.bounding_box(css(".board")) == board
}
