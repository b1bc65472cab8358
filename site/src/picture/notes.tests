import json
import test_tabs { BoundingBox, BrowserTab, css }
import ../building/shift { Shift, day_shifts }
import ../playing { Device, launch, machine, open_muted, open_on, play, write, write_on }
import ../rules/dictionary { Word, all_words }
import ../rules/maze { Maze, Trip }
import ../saved_notes { Notebook }
import ../screen { is_within }
import ./drawing { children }

with test_tabs

// The notes in the picture, in the machines' order.
fn penciled(tab: BrowserTab) -> List<Text> {
  children(tab, ".board > svg", ".note").map(note => {
    marks = ["ticked", "crossed"].filter(mark => tab.count(css("{note} .{mark}")) == 1)
    (tab.texts(css("{note} text")) + marks.map(mark => "{mark}")).join(" ")
  })
}

test "each machine shows its newest note and that note's mark, or else invites one" {
  tab = open_muted("/?floor=12")
  expect tab.count(css(".unwritten")) == 12 and penciled(tab).is_empty()
  write_on(tab, 5, "?hops")
  expect penciled(tab) == ["?HOPS"]
  write(tab, "chops")
  write_on(tab, 1, "house")
  expect penciled(tab) == ["HOUSE crossed", "CHOPS ticked"] and tab.count(css(".unwritten")) == 10
  expect tab.attribute(css(".ticked"), "d") != tab.attribute(css(".crossed"), "d")
}

test "when the newest note is erased, the picture shows the one before" {
  tab = open_muted("/?floor=6")
  for note in ["hare", "share", "trip", "a", "hare"] { write_on(tab, 3, note) }
  expect penciled(tab) == ["HARE ticked"]
  tab.click("Erase HARE")
  expect penciled(tab) == ["A crossed"]
}

test "pressing a note opens its own machine's notepad" {
  tab = open_muted("/?floor=1")
  write_on(tab, 3, "train")
  tab.press("escape")
  tab.click(css(".note"))
  expect tab.attribute(machine(3), "aria-expanded") == "true"
}

test "a flight passes over the notes, and never under them" {
  tab = open_muted("/?floor=1")
  for number in 1..=3 { write_on(tab, number, "choppy") }
  launch(tab, "rats")
  expect tab.count(css(".note ~ .canister, .note ~ g:has(> .letters)")) == 2
  expect tab.count(css(":is(.canister, g:has(> .letters)) ~ .note")) == 0
}

// For each station, the trips that give it its widest label and its most passes.
fn most_labeling(maze: Maze) -> List<Word> {
  var trips = all_words().map(word => maze.send(word)), words = Set<Word>()
  for index, fitted in maze.machines {
    if fitted is not :station(_, _) { continue }
    widest = trips.max_by(trip => labels_on(trip, index).max() else -1)
    tallest = trips.max_by(trip => labels_on(trip, index).size)
    for trip in [widest, tallest] { words.add(trip?.word else panic("there are no words")) }
  }

  var found = List<Word>()
  for word in words { found.push(word) }
  found
}

fn labels_on(trip: Trip, station: Size) -> List<Int> {
  trip.stops.filter_map(stop => if stop.machine == station { stop.text_out.size } else { none })
}

fn gap(a: BoundingBox, b: BoundingBox) -> F64 {
  across = max(a.x - b.x - b.width, b.x - a.x - a.width)
  max(across, max(a.y - b.y - b.height, b.y - a.y - a.height))
}

fn expect_notes_clear(tab: BrowserTab) {
  (notes, machines) =
    (tab.bounding_boxes(css(".note")), tab.bounding_boxes(css(".casing, .enamel")))
  others = machines + tab.bounding_boxes(css(".exit, .room, .label, .inlet"))
  picture = tab.bounding_box(css(".board > svg"))
  expect notes.size == machines.size
  for i, note in notes {
    expect is_within(note, picture)
    expect (others + notes[..i]).filter(other => other.overlaps(note)) == []

    // It stands on its own machine.
    expect gap(note, machines[i]) < 2.0
  }
}

// Nights 1 and 9 refit the two floors that have a loop.
test "on every floor, the widest notes cover no sign, yes, no, desk, label or other note" {
  set_time_limit(4m)
  device = each(Device.small_phone, Device.laptop)
  shifts = each(day_shifts()[..7], day_shifts()[7..], [Shift.night(9), Shift.night(1)])
  var notebook = Notebook()
  for shift in shifts {
    for index in 0..12 { expect notebook.write(shift, index, "wwwwww") }
  }

  tab = open_on(device, "/")
  tab.set_frame_rate(2)
  tab.store(:local, "meddling-tubes-notes", json.encode(notebook))
  for shift in shifts {
    tab.visit("/{shift.address()}")
    for word in most_labeling(shift.floor().puzzle.maze) {
      play(tab, word)
      expect_notes_clear(tab)
    }
  }
}
