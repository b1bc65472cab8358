// What the proof of a night's orders needs along the way.
part of night

spec fn are_good_samples(maze: Maze, samples: [Word]) -> Bool {
  every desk, sample in samples {
    is_good_sample(maze, desk, delivered(maze, sample), sample)
      and every earlier in 0..desk { delivered(maze, samples[earlier]) != delivered(maze, sample) }
  }
}

spec fn delivered(maze: Maze, word: Word) -> Text {
  match maze.send(word).ending {
    :arrived(_, arrival) => arrival
    :burst(scraps) => scraps
  }
}

spec fn is_worthy(maze: Maze, desk: Int, candidate: (Text, Trip)) -> Bool {
  (wanted, trip) = candidate
  delivered(maze, trip.word) == wanted and is_good_sample(maze, desk, wanted, trip.word)
}

// The generator looks only at the trips that the survey noted, but those are all that there are.
proof fn good_order_is_worthy(
  maze: Maze,
  desk: Int,
  arrivals: Map<Text, List<Trip>>,
  wanted: Text,
  trips: List<Trip>,
  trip: Trip,
) {
  require is_survey_of(maze, desk, arrivals) and arrivals.get(wanted) == trips
  require is_good_order(maze, wanted, trips) and trips.has(trip) and is_all_everyday(trip)
  claim is_worthy(maze, desk, (wanted, trip))
}

// Every trip that's noted for the desk really arrives there, and every trip that does is noted.
spec fn is_survey_of(maze: Maze, desk: Int, arrivals: Map<Text, List<Trip>>) -> Bool {
  has_only_real_trips(maze, desk, arrivals)
    and every word: Word { has_trip(maze, desk, arrivals, word) }
}

spec fn has_only_real_trips(maze: Maze, desk: Int, arrivals: Map<Text, List<Trip>>) -> Bool {
  every wanted, trips in arrivals {
    every trip in trips {
      maze.send(trip.word) returns _
        and maze.send(trip.word) == trip
        and arrives_as(trip, desk, wanted)
    }
  }
}

spec fn has_trip(maze: Maze, desk: Int, arrivals: Map<Text, List<Trip>>, word: Word) -> Bool {
  if maze.send(word) returns trip
      and trip.ending is :arrived(reached, arrival)
      and reached == desk {
    arrivals.get(arrival) is some(trips) and trips.has(trip)
  }
}
