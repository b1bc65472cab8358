import test_tabs { BrowserTab, becomes_true, css, wait }
import ../playing { launch, open_muted, play }

with test_tabs

// The words on whatever is drawn at a point of the picture.
fn words_at(tab: BrowserTab, x: Int, y: Int) -> Text {
  tab.texts(css("g[transform='translate({x}.0 {y}.0)'] text")).join(" ")
}

fn is_tube_drawn(tab: BrowserTab, from: (Int, Int), to: (Int, Int)) -> Bool {
  tab.count(css(".glass[d^='M{from.0}.0 {from.1}.0'][d$='L{to.0}.0 {to.1}.0']")) == 1
}

test "the picture joins each machine to the desk that it really serves" {
  tab = open_muted("/")
  expect words_at(tab, 240, 248) == "ends in S?"

  expect words_at(tab, 240, 198) == "yes" and is_tube_drawn(tab, (240, 248), (420, 96))
  expect words_at(tab, 420, 96) == "reverse" and is_tube_drawn(tab, (420, 96), (960, 400))
  expect words_at(tab, 1038, 400) == "Mr. Okoro STAR"

  expect words_at(tab, 240, 298) == "no" and is_tube_drawn(tab, (240, 248), (420, 400))
  expect words_at(tab, 420, 400) == "clip first" and is_tube_drawn(tab, (420, 400), (960, 96))
  expect words_at(tab, 1038, 96) == "Miss Pym RAIN"
}

test "a clipper's emblem shows which end it clips" {
  tab = open_muted("/?floor=5")
  expect tab.texts(css(".station:has(.cut) .plate")) == ["clip first", "clip last"]
  expect tab.texts(css(".station:has([transform='scale(-1 1)']) .plate")) == ["clip last"]
}

test "a sign gives the length that its junction tests for" {
  expect words_at(open_muted("/?floor=4"), 240, 248) == "length is 3?"
}

test "the canister leaves from the inlet, and each machine lights up in its turn" {
  tab = open_muted("/")
  launch(tab, "train")
  expect tab.attribute(css(".canister"), "transform") == "translate(60.0 248.0) rotate(0)"
  expect becomes_true(2s, () => tab.texts(css(".busy text")) == ["ends in", "S?"])
  expect becomes_true(2s, () => tab.texts(css(".busy text")) == ["clip first"])
}

test "a station that's passed twice is labeled with each pass, in order" {
  tab = open_muted("/?floor=6")
  play(tab, "share")
  expect tab.texts(css(".label")) == ["HARE", "ARE", "ERA"]

  launch(tab, "strip")
  expect becomes_true(10s, () => tab.texts(css(".label")) == ["TRIP"])
  tab.click("Skip ahead")
  expect words_at(tab, 600, 96) == "clip first TRIP RIP"
  [first, second, _] = tab.bounding_boxes(css(".label text")) else panic("a label is missing")
  expect first.y + first.height <= second.y
}

test "the station that burst a canister stands out for just as long as its torn label stays" {
  tab = open_muted("/?floor=6")
  tab.set_frame_rate(10)
  always(
    () => tab.count(css(".scorch")) == tab.count(css(".torn")),
    () => {
      launch(tab, "house")
      wait(20s)
      expect tab.attribute(css(".scorch"), "transform") == "translate(600.0 96.0)"
      expect words_at(tab, 600, 96) == "clip first OUSE"

      launch(tab, "ball")
      expect tab.count(css(".scorch")) == 0
      wait(20s)

      play(tab, "house")
      tab.click("Up a floor")
      expect tab.count(css(".scorch")) == 0
    },
  )
}
