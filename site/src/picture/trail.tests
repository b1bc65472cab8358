import test_tabs { BrowserTab, css, wait }
import ../playing { open_muted, play }
import ./drawing { children, lines_of, read_drawing }

with test_tabs

// The words on each machine that the mark leads to, and last on its room.
fn marked_route(tab: BrowserTab) -> List<Text> {
  drawing = read_drawing(tab)
  ends = children(tab, ".board > svg", ".hinted").map(path => lines_of(tab, path)[0].end())
  last = ends.last() else return []
  ends[..ends.size - 1].map(end => drawing.machine_at(end).words) + [drawing.room_at(last).words]
}

const to_okoro: List<Text> = [
  "AEIOU next vowel", "starts with S?", "longer than 4?", "clip first", "contains O?", "I O trade",
  "Mr. Okoro HIPS",
]

const to_rao: List<Text> = [
  "AEIOU next vowel", "starts with S?", "longer than 4?", "clip first", "contains O?",
  "+1 bump first", "Mrs. Rao SUNG",
]

fn has_route(tab: BrowserTab, name: Str) -> Bool { tab.is_visible("Route for {name}") }

test "a route that was paid for can be marked again, for nothing" {
  tab = open_muted("/?floor=12")
  tab.click("Hint for Mr. Okoro")
  tab.click("Hint for Mrs. Rao")
  expect marked_route(tab) == to_rao
  expect has_route(tab, "Mr. Okoro") and has_route(tab, "Mrs. Rao")
  expect not has_route(tab, "Mr. Grubb") and not has_route(tab, "Ms. Voss")

  tab.click("Route for Mr. Okoro")
  expect marked_route(tab) == to_okoro
  expect tab.texts(css(".orders .hint")) == ["Try C _ _ _ _", "Try W _ _ _ _"]

  play(tab, "chips")
  expect tab.texts(css(".orders .stars")) == ["★★☆"] and not has_route(tab, "Mr. Okoro")
  expect marked_route(tab) == to_rao
}

test "Route works when the hints have run out, and a reload marks the order hinted last" {
  tab = open_muted("/?floor=12")
  for _ in 0..3 {
    tab.click("Hint for Mr. Okoro")
    wait(1s)
  }

  tab.click("Hint for Mrs. Rao")
  tab.click("Route for Mr. Okoro")
  expect marked_route(tab) == to_okoro
  tab.reload()
  expect marked_route(tab) == to_rao
  play(tab, "wrong")
  expect tab.texts(css(".orders .stars")) == ["★★☆"]
  expect marked_route(tab) == to_okoro
}
