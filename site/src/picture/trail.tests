import random
import test_tabs { BrowserTab, css, wait }
import ../playing { hints, open_muted, play, stars }
import ./drawing { children, lines_of, read_drawing }

with test_tabs

// The words on each machine that the mark leads to, and last on its room.
fn marked_route(tab: BrowserTab) -> List<Text> {
  drawing = read_drawing(tab)
  ends = children(tab, ".board > svg", ".hinted").map(path => lines_of(tab, path)[0].end())
  last = ends.last() else return []
  ends[..ends.size - 1].map(end => drawing.machine_at(end).words) + [drawing.room_at(last).words]
}

const to_okoro: List<Text> = [
  "AEIOU next vowel", "starts with S?", "longer than 4?", "clip first", "contains O?", "I O trade",
  "Mr. Okoro HIPS",
]

const to_rao: List<Text> = [
  "AEIOU next vowel", "starts with S?", "longer than 4?", "clip first", "contains O?",
  "+1 bump first", "Mrs. Rao SUNG",
]

fn has_route(tab: BrowserTab, name: Str) -> Bool { tab.is_visible("Route for {name}") }

test "a route that was paid for can be marked again, for nothing" {
  tab = open_muted("/?floor=12")
  tab.click("Hint for Mr. Okoro")
  tab.click("Hint for Mrs. Rao")
  expect marked_route(tab) == to_rao
  expect has_route(tab, "Mr. Okoro") and has_route(tab, "Mrs. Rao")
  expect not has_route(tab, "Mr. Grubb") and not has_route(tab, "Ms. Voss")

  tab.click("Route for Mr. Okoro")
  expect marked_route(tab) == to_okoro
  expect hints(tab) == ["Try C _ _ _ _", "Try W _ _ _ _"]

  play(tab, "chips")
  expect stars(tab) == ["★★☆"] and not has_route(tab, "Mr. Okoro")
  expect marked_route(tab) == to_rao
}

test "Route works when the hints have run out, and a reload marks the order hinted last" {
  tab = open_muted("/?floor=12")
  for _ in 0..3 {
    tab.click("Hint for Mr. Okoro")
    wait(1s)
  }

  tab.click("Hint for Mrs. Rao")
  tab.click("Route for Mr. Okoro")
  expect marked_route(tab) == to_okoro
  tab.reload()
  expect marked_route(tab) == to_rao
  play(tab, "wrong")
  expect stars(tab) == ["★★☆"]
  expect marked_route(tab) == to_okoro
}

type Step = hint | route | deliver | miss | reload | leave_and_return

// Hints and routes come up most, so that there are several to choose between.
const steps: List<Step> = [
  :hint, :hint, :hint, :route, :route, :route, :route, :deliver, :miss, :reload, :leave_and_return,
]

const names = ["Mr. Okoro", "Mrs. Rao", "Mr. Grubb", "Ms. Voss"]
const answers = ["chips", "wrong", "bend", "rots"]

// Floor 12's rooms are in a column, 152 apart.
fn desks_marked(tab: BrowserTab) -> List<Int> {
  [0, 1, 2, 3].filter(desk => tab.count(css(".hinted[d$='L1320.0 {96 + 152 * desk}.0']")) == 1)
}

test "in two tabs, just the routes that were paid for can be seen, one at a time and for free" {
  set_time_limit(120s)
  var rng = random.new(each(1..=6))
  tabs = [open_muted("/?floor=12"), open_muted("/?floor=12")]

  // These are the hints of the orders that are still open, the oldest first.
  var paid = List<Int>(), filled = Set<Int>(), marks: List<Int?> = [none, none]
  for _ in 0..30 {
    (seat, desk) = (rng.below(2), rng.below(4))
    tab = tabs[seat]
    match steps[rng.below(steps.size)] {
      :hint => if not filled.has(desk) and paid.count(other => other == desk) < 3 {
        tab.click("Hint for {names[desk]}")
        wait(500ms)
        paid.push(desk)
        marks = [desk, desk]
      }
      :route => if rng.choice(paid) is some(chosen) {
        save = tab.stored(:local, "meddling-tubes")
        tab.click("Route for {names[chosen]}")
        expect tab.stored(:local, "meddling-tubes") == save
        marks[seat] = chosen
      }
      :deliver => {
        play(tab, answers[desk])
        filled.add(desk)
        paid.retain(other => other != desk)
        for edit mark in marks {
          if mark == desk { mark = paid.last() }
        }
      }
      :miss => play(tab, "house")
      :reload => {
        tab.reload()
        marks[seat] = paid.last()
      }
      :leave_and_return => {
        tab.click("Down a floor")
        expect tab.count(css(".hinted")) == 0
        tab.click("Up a floor")
        marks[seat] = paid.last()
      }
    }

    for i, mark in marks {
      expect desks_marked(tabs[i]) == [0, 1, 2, 3].filter(other => mark == other)
      for other, name in names {
        expect has_route(tabs[i], name) == paid.has(other)
        if paid.has(other) {
          expect tabs[i].attribute("Route for {name}", "aria-pressed") == "{mark == other}"
        }
      }
    }
  }
}
