import random
import test_tabs { BrowserTab, css, wait }
import ./playing { open_muted, orders, play, stars }
import ./saving { store_game }

with test_tabs

// This is written out in full, since it's what players already have in their browsers.
const earlier_save = `{"logbooks":{"Floor 1":{"sent":["pots","rats"],"hinted_desks":[1]},`
  + `"Night 1":{"sent":["block"],"hinted_desks":[0,0]}}}`

fn open_earlier_save(address: Str) -> BrowserTab {
  tab = open_muted("/")
  tab.store(:local, "meddling-tubes", earlier_save)
  tab.visit(address)
  tab
}

test "a game that was saved earlier keeps its deliveries and stars" {
  tab = open_earlier_save("/?floor=1")
  expect orders(tab) == ["Miss Pym wants RAIN", "Mr. Okoro has STAR, from RATS"]
  expect stars(tab) == ["★★☆"]
  tab.visit("/?night=1")
  expect orders(tab) == ["Miss Pym has CLUCK, from BLOCK", "Mr. Okoro wants WED"]
  expect stars(tab) == ["★☆☆"]
}

test "a move adds to its own floor's logbook, and nothing else changes the save" {
  tab = open_earlier_save("/?floor=11")
  tab.click("Sound")
  tab.click("Sound")
  tab.click("Up a floor")
  tab.click("Directory")
  tab.click("Start over…")
  tab.click("Cancel")
  tab.press("escape")
  tab.back()
  expect tab.stored(:local, "meddling-tubes") == earlier_save

  tab.click(css(".orders li:last-child button"))
  play(tab, "devil")
  expect tab.stored(:local, "meddling-tubes")
    == `{"logbooks":{"Floor 1":{"sent":["pots","rats"],"hinted_desks":[1]},`
      + `"Night 1":{"sent":["block"],"hinted_desks":[0,0]},`
      + `"Floor 11":{"sent":["devil"],"hinted_desks":[2]}}}`
}

test "switching the sound saves just that, and leaves the game and the notes as they were" {
  earlier_notes = `{"notepads":{"Floor 1":[[1,{"notes":["rats"]}]]}}`
  tab = open_earlier_save("/?floor=1")
  tab.store(:local, "meddling-tubes-notes", earlier_notes)
  for is_muted in ["false", "true"] {
    tab.click("Sound")
    expect tab.stored(:local, "meddling-tubes-muted") == is_muted
    expect tab.stored(:local, "meddling-tubes") == earlier_save
    expect tab.stored(:local, "meddling-tubes-notes") == earlier_notes
  }
}

test "a tab that hasn't heard of another's moves loses none of them" {
  tab = open_muted("/?floor=1")
  tab.store(:local, "meddling-tubes", earlier_save, is_heard: false)

  // This tab thinks that the order is open, but the hint comes too late to cost a star.
  tab.click("Hint for Mr. Okoro")
  play(tab, "train")
  expect tab.stored(:local, "meddling-tubes")
    == `{"logbooks":{"Floor 1":{"sent":["pots","rats","train"],"hinted_desks":[1]},`
      + `"Night 1":{"sent":["block"],"hinted_desks":[0,0]}}}`
}

type Step = deliver | miss | hint | change_floor | reload

// These fill the first two orders on floors 1 and 12.
const answers = [["train", "rats"], ["chips", "wrong"]]

test "two tabs that play on two floors agree with a plain tally" {
  set_time_limit(120s)
  var rng = random.new(each(1..=8))
  tabs = [open_muted("/?floor=1"), open_muted("/?floor=1")]
  var floors = [0, 0], hints = [[0, 0], [0, 0]], is_filled = [[false, false], [false, false]]
  for _ in 0..24 {
    (seat, desk) = (rng.below(2), rng.below(2))
    (tab, floor) = (tabs[seat], floors[seat])
    match Step.all[rng.below(Step.all.size)] {
      :deliver => {
        play(tab, answers[floor][desk])
        is_filled[floor][desk] = true
      }
      :miss => play(tab, "tube")
      :hint => if not is_filled[floor][desk] and hints[floor][desk] < 3 {
        tab.click(css(".orders li:nth-child({desk + 1}) button", text: "Hint"))
        hints[floor][desk] += 1
        wait(500ms)
      }
      :change_floor => {
        floors[seat] = 1 - floor
        tab.visit(if floor == 0 { "/?floor=12" } else { "/?floor=1" })
      }
      :reload => tab.reload()
    }

    for i, shown in floors {
      earned = [0, 1].filter(order => is_filled[shown][order]).map(order => hints[shown][order])
      expect stars(tabs[i]) == earned.map(spent => "★".repeat(3 - spent) + "☆".repeat(spent))
    }
  }
}

fn open_with_floors_finished() -> BrowserTab {
  var save = Progress()
  for shift in day_shifts() {
    posting = Posting(shift)
    for order in posting.floor.puzzle.orders { save.play(posting, :send(order.sample)) }
  }

  tab = open_muted("/")
  store_game(tab, save)
  tab.reload()
  tab
}

test "a night that's half done is still there after a reload, and is next in the directory" {
  set_time_limit(120s)
  tab = open_with_floors_finished()
  play(tab, "block")
  tab.reload()
  expect orders(tab) == ["Miss Pym has CLUCK, from BLOCK", "Mr. Okoro wants WED"]
  tab.visit("/?floor=3")
  tab.click("Directory")
  expect tab.texts(css("a.night small")) == ["Endless new mazes. Next is Night 1."]
}

fn is_finished(tab: BrowserTab) -> Bool { tab.count(css(".finished")) == 1 }

// A hint, a miss or a delivery, on the shift that the tab is showing.
fn make_any_move(tab: BrowserTab, edit rng: random.Rng) {
  name = tab.title().cut_text(" · ").0
  shift = (day_shifts() + List.filled_by(9, i => Shift.night(i + 1))).first_where(
    shift => shift.name() == name
  ) else panic("the test went past night 9")
  hints = ".orders li:first-child button:last-child:not(:disabled)"
  match rng.below(4) {
    0 => if tab.count(css(hints)) == 1 { tab.click(css(hints)) }
    1 => play(tab, "tube")
    else => {
      open = tab.texts(css(".orders .request")).find_where(order => order.contains(" wants "))
      play(tab, shift.floor().puzzle.orders[open else 0].sample)
    }
  }
}

test "the page opens on an unfinished puzzle, and goes on opening there until that's finished" {
  set_time_limit(4m)
  (tab, seed) = each((open_muted("/"), 1), (open_with_floors_finished(), each(2..=5)))
  var rng = random.new(seed)
  for _ in 0..8 {
    // Links and the lift let a player begin the nights in any order.
    if rng.chance(0.4) {
      tab.visit("/?night={rng.between(1, 4)}")
      make_any_move(tab, edit rng)
    }

    tab.visit("/")
    opened = tab.title()
    expect not is_finished(tab)
    make_any_move(tab, edit rng)
    has_finished = is_finished(tab)
    tab.reload()
    expect (tab.title() != opened) == has_finished
  }
}
