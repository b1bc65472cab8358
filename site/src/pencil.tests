import random
import test_tabs { BrowserTab, css, wait }
import ./playing { machine, notes, open_muted, orders, play, slip, stars, write, write_on }

with test_tabs

fn notes_on(tab: BrowserTab, number: Int) -> List<Text> {
  tab.click(machine(number))
  notes(tab)
}

test "a floor's notes are in every tab, outlast a reload, and go with Start over" {
  (one, other) = (open_muted("/?floor=1"), open_muted("/?floor=1"))
  one.click("Hint for Miss Pym")
  play(one, "train")
  wait(1s)
  write_on(other, 2, "RATS")
  for tab in [one, other] {
    for _ in 0..2 {
      expect notes_on(tab, 2) == ["RATS ticked"] and stars(tab) == ["★★☆"]
      expect orders(tab)[1] == "Mr. Okoro wants STAR"
      tab.reload()
    }
  }

  for address in ["/?floor=2", "/?night=1"] {
    one.visit(address)
    expect notes_on(one, 2).is_empty()
  }

  one.click("Directory")
  one.click("Start over…")
  expect one.is_visible("This clears every delivery, hint and star, and erases all your notes.")
  one.click("Cancel")
  expect notes_on(other, 2) == ["RATS ticked"]
  one.click("Start over…")
  one.click("Clear it all")
  expect notes_on(one, 2).is_empty() and notes(other).is_empty()
}

test "a finished floor keeps its notes, and takes more" {
  tab = open_muted("/?floor=1")
  write_on(tab, 3, "train")
  for word in ["train", "rats"] { play(tab, word) }
  write_on(tab, 3, "grain")
  tab.reload()
  expect tab.is_visible("Every order is filled!")
  expect notes_on(tab, 3) == ["GRAIN ticked", "TRAIN ticked"]
}

test "notes alone don't begin a night" {
  tab = open_muted("/?night=1")
  play(tab, "tube")
  tab.click("Up a floor")
  write_on(tab, 1, "tube")
  tab.click("Directory")
  expect tab.texts(css("a.night small")) == ["Endless new mazes. Next is Night 1."]
  tab.visit("/?night=2")
  expect notes_on(tab, 1) == ["TUBE crossed"]
}

test "a tab that hasn't heard of another's moves and notes loses none of them" {
  tab = open_muted("/?floor=1")
  save = `{"logbooks":{"Floor 1":{"sent":["train"],"hinted_desks":[0]}}}`
  full = `{"notepads":{"Floor 1":[[1,{"notes":["a","b","c","d"]}]]}}`
  tab.store(:local, "meddling-tubes", save, is_heard: false)
  tab.store(:local, "meddling-tubes-notes", full, is_heard: false)
  write_on(tab, 2, "rats")
  expect tab.is_visible("A machine keeps 4 notes. Erase one first.")
  tab.click("Erase C")
  write(tab, "rats")
  expect tab.texts(css("#notes b")) == ["RATS", "A", "B", "D"]
  expect tab.stored(:local, "meddling-tubes") == save
}

test "damaged notes don't stop play, or spoil the saved game" {
  tab = open_muted("/?floor=1")
  play(tab, "rats")
  damaged = each(
    "nonsense",
    `{"notepads":{"Floor 1":[[1,{"notes":["a","b","c","d","e"]}]]}}`,
    `{"notepads":{"Floor 1":[[1,{"notes":["a","a"]}]]}}`,
    `{"notepads":{"Floor 1":[[1,{"notes":["<b>"]}]]}}`,
    `{"notepads":{"Floor 1":[[99,{"notes":["rats"]}]]}}`,
  )
  tab.store(:local, "meddling-tubes-notes", damaged)
  tab.reload()
  write_on(tab, 2, "pots")
  expect notes(tab) == ["POTS crossed"] and stars(tab) == ["★★★"]
}

type Step = write | erase | hint | send | change_floor | reload

const steps: List<Step> = [
  :write, :write, :write, :write, :write, :write, :erase, :hint, :send, :change_floor, :reload,
]

const words = ["RATS", "TRAIN", "?ATS", "A", "ZZZ", "FOOD"]

test "two tabs that pencil and play on two floors agree with plain lists" {
  set_time_limit(120s)
  var rng = random.new(each(1..=4))
  tabs = [open_muted("/?floor=1"), open_muted("/?floor=1")]
  var floors = [1, 1], pads = Map<(Int, Int), List<Text>>()
  for _ in 0..40 {
    (seat, number, word) = (rng.below(2), rng.between(1, 2), words[rng.below(words.size)])
    tab = tabs[seat]
    play_before = (tab.stored(:local, "meddling-tubes"), orders(tab), stars(tab), slip(tab))
    edit pad = pads.get_or_insert((floors[seat], number), [])
    step = steps[rng.below(steps.size)]
    match step {
      :write => {
        write_on(tab, number, word)
        pad.retain(other => other != word)
        if pad.size < 4 { pad.insert(0, word) }
      }
      :erase => if pad.pop() is some(oldest) {
        tab.click(machine(number))
        tab.click("Erase {oldest}")
      }
      :hint => if tab.is_enabled(css(".orders li:nth-child(2) button:last-child")) {
        tab.click(css(".orders li:nth-child(2) button:last-child"))
      }
      :send => play(tab, "train")
      :change_floor => {
        tab.click(if floors[seat] == 1 { "Up a floor" } else { "Down a floor" })
        floors[seat] = 3 - floors[seat]
      }
      :reload => tab.reload()
    }

    if step is :write | :erase {
      expect (tab.stored(:local, "meddling-tubes"), orders(tab), stars(tab), slip(tab))
        == play_before
    }

    for i, floor in floors {
      tabs[i].click(machine(number))
      expect tabs[i].texts(css("#notes b")) == (pads.get((floor, number)) else [])
    }
  }
}
