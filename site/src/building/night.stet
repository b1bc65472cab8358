// The night shifts. Each takes one floor's tubes, fits them with new machines, and finds new orders
// by sending the whole dictionary through. A night's number is its seed, so it can be shared.
import random { Rng }
import ../rules/dictionary { Word, all_words, is_everyday }
import ../rules/maze { Maze, Trip }
import ../rules/puzzle { Puzzle }
import ./floors { Floor, day_floor, floor_count }
import ./plan { follows_plan }
import ./refit { is_real_meddling, random_fittings }

part proofs/night

const remark = "The engineers have been in overnight, and have refitted the machines."

// The lowest floors are too simple to be worth refitting.
const floors_left_out = 2

// The night gets the best of a few puzzles, from at most this many tries.
const puzzles_compared = 4
const most_refits = 40

// An order is chosen from this many of its desk's best.
const shortlist_size = 4

// A desk wants a word of three letters or more, and the sample gets it there in everyday words.
// Whichever word fills the order, it isn't the wanted one, and every station on its way changes it.
spec fn is_good_sample(maze: Maze, desk: Int, wanted: Str, sample: Word) -> Bool {
  opaque
  wanted.size >= 3
    and is_everyday(sample)
    and maze.send(sample) returns _
    and arrives_as(maze.send(sample), desk, wanted)
    and (every stop in maze.send(sample).stops { is_everyday(stop.text_out) })
    and every word: Word {
      if maze.send(word) returns other and arrives_as(other, desk, wanted) {
        word != wanted and every stop in other.stops {
          if maze.machines.get(stop.machine) is some(:station(_, _)) {
            stop.text_out != stop.word_in
          }
        }
      }
    }
}

spec fn arrives_as(trip: Trip, desk: Int, wanted: Str) -> Bool {
  trip.ending is :arrived(reached, word) and reached == desk and word == wanted
}

spec fn has_good_orders(puzzle: Puzzle) -> Bool {
  every desk, order in puzzle.orders {
    is_good_sample(puzzle.maze, desk, order.wanted, order.sample)
      and every earlier in 0..desk { puzzle.orders[earlier].wanted != order.wanted }
  }
}

pub fn night_floor(number: Int) -> Floor {
  claim result.plan == floor_refitted_on(number).plan
  claim result == floor_refitted_on(number) or has_good_orders(result.puzzle)

  var rng = random.new(number)
  by_day = floor_refitted_on(number)
  var puzzles = List<Puzzle>()
  for _ in 0..most_refits {
    invariant every found in puzzles {
      follows_plan(found.maze, by_day.plan) and has_good_orders(found)
    }

    maze = by_day.plan.fit(random_fittings(by_day.plan, edit rng)) else continue
    samples = choose_samples(maze, edit rng) else continue
    puzzles.push(Puzzle.of(maze, samples) else continue)
    if puzzles.size == puzzles_compared { break }
  }

  // If no refit worked, the floor is played as it is by day.
  puzzle = puzzles.max_by(total_interest) else return by_day
  by_day.refitted(remark, puzzle)
}

fn total_interest(puzzle: Puzzle) -> Int {
  puzzle.orders.sum(order => interest(order.wanted, puzzle.maze.send(order.sample)))
}

// Stepping by seven visits every floor before it comes back to one.
fn floor_refitted_on(night: Int) -> Floor {
  day_floor(floors_left_out + 1 + (night * 7).floor_mod(floor_count - floors_left_out))
}

// Returns none if some desk has no order that's worth asking for.
fn choose_samples(maze: Maze, edit rng: Rng) -> List<Word>? {
  claim if result is some(samples) { are_good_samples(maze, samples) }

  arrivals = survey(maze)
  var samples = List<Word>(), ordered = Set<Text>()
  for desk in 0..maze.desk_count {
    invariant samples.size == desk and are_good_samples(maze, samples)
    invariant every sample in samples { ordered.has(delivered(maze, sample)) }

    var candidates = candidates_for(maze, desk, arrivals[desk], ordered)
    rng.shuffle(edit candidates)
    candidates.sort_by(((wanted, trip)) => -interest(wanted, trip))
    (wanted, trip) = try rng.choice(candidates[..min(candidates.size, shortlist_size)])
    ordered.add(wanted)
    samples.push(trip.word)
  }

  samples
}

// Each word that a desk might ask for, with a trip that brings it.
fn candidates_for(
  maze: Maze,
  desk: Size,
  arrivals: Map<Text, List<Trip>>,
  ordered: Set<Text>,
) -> List<(Text, Trip)> {
  proved require is_survey_of(maze, desk, arrivals)
  claim every candidate in result {
    not ordered.has(candidate.0) and is_worthy(maze, desk, candidate)
  }

  var candidates = List<(Text, Trip)>()
  for wanted, trips in arrivals {
    if ordered.has(wanted) or not is_good_order(maze, wanted, trips) { continue }
    if trips.first_where(is_all_everyday) is some(trip) {
      proof good_order_is_worthy(maze, desk, arrivals, wanted, trips, trip)
      candidates.push((wanted, trip))
    }
  }

  candidates
}

// For each desk, every word that can arrive there, with all the trips that bring it.
fn survey(maze: Maze) -> List<Map<Text, List<Trip>>> {
  claim result.size == maze.desk_count
  claim every desk, found in result { is_survey_of(maze, desk, found) }

  words = all_words()
  var arrivals = List.filled(maze.desk_count, Map<Text, List<Trip>>())
  for at, word in words {
    invariant arrivals.size == maze.desk_count
    invariant every desk, found in arrivals { has_only_real_trips(maze, desk, found) }
    invariant every desk, found in arrivals {
      every i in 0..at { has_trip(maze, desk, found, words[i]) }
    }

    trip = maze.send(word)
    if trip.ending is :arrived(desk, arrival) {
      arrivals[desk].get_or_insert(arrival, []).push(trip)
    }
  }

  arrivals
}

// There's to be no short cut, such as sending the wanted word itself.
fn is_good_order(maze: Maze, wanted: Str, trips: [Trip]) -> Bool {
  wanted.size >= 3
    and trips.all(trip => trip.word != wanted and is_meddled_with_throughout(maze, trip))
}

fn is_meddled_with_throughout(maze: Maze, trip: Trip) -> Bool {
  trip.stops.all(
    stop => maze.machines[stop.machine] is :junction(_, _, _)
      or is_real_meddling(stop.word_in, stop.text_out)
  )
}

// More changes and longer words make a better puzzle, and plurals make a duller one.
fn interest(wanted: Str, trip: Trip) -> Int {
  changes = trip.stops.count(stop => stop.text_out != stop.word_in)
  plurals = [wanted, trip.word].count(word => word.ends_with("s"))
  3 * changes + 2 * min(wanted.size, 5) - plurals
}

fn is_all_everyday(trip: Trip) -> Bool {
  is_everyday(trip.word) and trip.stops.all(stop => is_everyday(stop.text_out))
}
