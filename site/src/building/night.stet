// The night shifts. Each takes one floor's tubes, fits them with new machines, and finds new orders
// by sending the whole dictionary through. A night's number is its seed, so it can be shared.
import random { Rng }
import ../rules/dictionary { Word, all_words, is_everyday }
import ../rules/maze { Maze, Trip }
import ../rules/puzzle { Puzzle }
import ./floors { Floor, day_floor, floor_count }
import ./refit { is_real_meddling, random_fittings }

const remark = "The engineers have been in overnight, and have refitted the machines."

// The lowest floors are too simple to be worth refitting.
const floors_left_out = 2

// The night gets the best of a few puzzles, from at most this many tries.
const puzzles_compared = 4
const most_refits = 40

// An order is chosen from this many of its desk's best.
const shortlist_size = 4

pub fn night_floor(number: Int) -> Floor {
  var rng = random.new(number)
  by_day = floor_refitted_on(number)
  var puzzles = List<Puzzle>()
  for _ in 0..most_refits {
    maze = by_day.plan.fit(random_fittings(by_day.plan, edit rng)) else continue
    samples = choose_samples(maze, edit rng) else continue
    puzzles.push(Puzzle.of(maze, samples) else continue)
    if puzzles.size == puzzles_compared { break }
  }

  // If no refit worked, the floor is played as it is by day.
  puzzle = puzzles.max_by(total_interest) else return by_day
  by_day.refitted(remark, puzzle)
}

fn total_interest(puzzle: Puzzle) -> Int {
  puzzle.orders.sum(order => interest(order.wanted, puzzle.maze.send(order.sample)))
}

// Stepping by seven visits every floor before it comes back to one.
fn floor_refitted_on(night: Int) -> Floor {
  day_floor(floors_left_out + 1 + (night * 7).floor_mod(floor_count - floors_left_out))
}

// Returns none if some desk has no order that's worth asking for.
fn choose_samples(maze: Maze, edit rng: Rng) -> List<Word>? {
  arrivals = survey(maze)
  var samples = List<Word>(), ordered = Set<Text>()
  for desk in 0..maze.desk_count {
    var candidates = List<(Text, Trip)>()
    for wanted, trips in arrivals[desk] {
      if ordered.has(wanted) or not is_good_order(maze, wanted, trips) { continue }
      if trips.first_where(is_all_everyday) is some(trip) { candidates.push((wanted, trip)) }
    }

    rng.shuffle(edit candidates)
    candidates.sort_by(((wanted, trip)) => -interest(wanted, trip))
    (wanted, trip) = try rng.choice(candidates[..min(candidates.size, shortlist_size)])
    ordered.add(wanted)
    samples.push(trip.word)
  }

  samples
}

// For each desk, every word that can arrive there, with all the trips that bring it.
fn survey(maze: Maze) -> List<Map<Text, List<Trip>>> {
  var arrivals = List.filled(maze.desk_count, Map<Text, List<Trip>>())
  for word in all_words() {
    trip = maze.send(word)
    if trip.ending is :arrived(desk, arrival) {
      arrivals[desk].get_or_insert(arrival, []).push(trip)
    }
  }

  arrivals
}

// There's to be no short cut, such as sending the wanted word itself.
fn is_good_order(maze: Maze, wanted: Str, trips: [Trip]) -> Bool {
  wanted.size >= 3
    and trips.all(trip => trip.word != wanted and is_meddled_with_throughout(maze, trip))
}

fn is_meddled_with_throughout(maze: Maze, trip: Trip) -> Bool {
  trip.stops.all(
    stop => maze.machines[stop.machine] is :junction(_, _, _)
      or is_real_meddling(stop.word_in, stop.text_out)
  )
}

// More changes and longer words make a better puzzle, and plurals make a duller one.
fn interest(wanted: Str, trip: Trip) -> Int {
  changes = trip.stops.count(stop => stop.text_out != stop.word_in)
  plurals = [wanted, trip.word].count(word => word.ends_with("s"))
  3 * changes + 2 * min(wanted.size, 5) - plurals
}

fn is_all_everyday(trip: Trip) -> Bool {
  is_everyday(trip.word) and trip.stops.all(stop => is_everyday(stop.text_out))
}
