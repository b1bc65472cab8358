import crc
import ../rules/maze { Machine, Place }
import ../rules/spelling { Change }
import ../wording

fn summary(floor: Floor) -> Text {
  floor.puzzle.orders.map(order => "{order.sample}>{order.wanted}").join(" ")
}

test "every night has new machines, and orders that everyday words fill with no short cut" {
  set_time_limit(120s)
  number = each(1..=20)
  puzzle = night_floor(number).puzzle
  expect puzzle.maze != floor_refitted_on(number).puzzle.maze
  expect Set.of(puzzle.orders.map(order => copy order.wanted)).size == puzzle.orders.size
  for desk, order in puzzle.orders {
    expect is_everyday(order.sample) and is_everyday(order.wanted)
    expect puzzle.answers(desk).has(order.sample) and not puzzle.answers(desk).has(order.wanted)
  }
}

test "ten nights in a row are on ten different floors" {
  expect Set.of(List.filled_by(10, night => floor_refitted_on(night + 1).title)).size == 10
}

// Saved games and shared links name a night by its number, so a night shouldn't change.
expect summary(night_floor(1)) == "block>cluck rowed>wed"
expect summary(night_floor(9)) == "swiped>wiped ledger>edge denim>mined"
expect summary(night_floor(2)) == "flint>lint revere>sever soiled>tailed"

fn place_name(place: Place) -> Text {
  match place {
    :machine(index) => "{index}"
    :desk(desk) => "d{desk}"
  }
}

fn machine_name(machine: Machine) -> Text {
  match machine {
    :station(change, next) => "{wording.plate(change)}{letters_of(change)}>{place_name(next)}"
    :junction(question, yes, no) => {
      (small, large) = wording.sign(question)
      "{small} {large}>{place_name(yes)}/{place_name(no)}"
    }
  }
}

fn letters_of(change: Change) -> Text {
  if change is :replace(one, other) | :trade(one, other) { " {one}{other}" } else { "" }
}

// All that a link's night is: its floor, each machine and where it leads, and its orders.
fn pin(number: Int, floor: Floor) -> Text {
  machines = floor.puzzle.maze.machines.map(machine_name).join(", ")
  "{number}: {floor.title} | {machines} | {summary(floor)}"
}

// If this fails, links that people have shared lead to other puzzles, and their saved deliveries
// for those nights are lost. Write the file afresh only if that's what is meant.
const pinned: Str = embed "pinned_nights.txt"

test "a night keeps its machines and its orders, and is never just its floor by day" {
  set_time_limit(120s)
  line = pinned.lines()[each(0..pinned.lines().size)]
  number = line.cut(':').0.to_int() else panic("a line begins with its night's number")
  floor = night_floor(number)
  expect pin(number, floor) == line
  expect floor.puzzle.maze != floor_refitted_on(number).puzzle.maze
}

// A change to one word can change many nights and miss all the pinned ones, so the pins' warning
// goes for this too.
test "the words that the nights are made from haven't changed" {
  words = all_words().map(word => "{word} {is_everyday(word)}").join("\n")
  expect crc.crc32(0, words) == 855_016_827
}
