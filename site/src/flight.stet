// A trip, played out over time.
import ./building/floors { Floor }
import ./building/plan { Tube }
import ./rules/dictionary { Word, is_listed }
import ./rules/maze { Stop, Trip, obeys_machine }

pub type Beat = ride(tube: Tube, word: Text) | question(Stop) | change(Stop) | burst(Stop)

pub type Flight {
  pub readonly trip: Trip,
  beats: List<Beat>,
  pub readonly beats_played: Size = 0,
  // This counts from the start of the beat that's playing.
  seconds: F64 = 0.0,
}
  claim tells(@beats, @trip) and @beats_played <= @beats.size
  // Once it's under way, a flight only moves on.
  claim every method {
    identical(@trip, old @trip)
      and identical(@beats, old @beats)
      and @beats_played >= old @beats_played
  }

// After the ride from the inlet, each stop has two beats: the machine at work, and what follows.
spec fn tells(beats: [Beat], trip: Trip) -> Bool {
  beats.size == 2 * trip.stops.size + 1 and every i, beat in beats {
    if i % 2 == 1 {
      beat == :question(trip.stops[i / 2]) or beat == :change(trip.stops[i / 2])
    } else {
      beat is :ride(_, _) | :burst(_)
    }
  }
}

spec fn is_shown_rightly(floor: Floor, stop: Stop, at_work: Beat, after: Beat) -> Bool {
  opaque
  stop.machine < floor.plan.sites.size
    and match (floor.puzzle.maze.machines[stop.machine], floor.plan.sites[stop.machine].exits) {
      (:junction(question, _, _), :fork(yes, no)) => at_work == :question(stop)
        and after == :ride(if question.is_true_of(stop.word_in) { yes } else { no }, stop.word_in)
      (:station(_, _), :onward(tube)) => at_work == :change(stop)
        and after
          == if is_listed(stop.text_out) { :ride(tube, stop.text_out) } else { :burst(stop) }
      else => false
    }
}

pub fn Flight.new(floor: Floor, word: Word) -> Flight {
  claim result.trip == floor.puzzle.maze.send(word) and result.beats_played == 0
  claim result.beats[0] == :ride(floor.plan.inlet, word)
  claim every i, stop in result.trip.stops {
    is_shown_rightly(floor, stop, result.beats[2 * i + 1], result.beats[2 * i + 2])
  }

  trip = floor.puzzle.maze.send(word)
  var beats: List<Beat> = [:ride(floor.plan.inlet, trip.word)]
  for i, stop in trip.stops {
    // Each stop so far has added its two beats.
    invariant beats.size == 2 * i + 1
    invariant every done in 0..i {
      is_shown_rightly(floor, trip.stops[done], beats[2 * done + 1], beats[2 * done + 2])
    }

    bursts = i == trip.stops.size - 1 and trip.ending is :burst(_)
    (at_work, after) = beats_at(floor, stop, bursts)
    beats.push(at_work)
    beats.push(after)
  }

  Flight { trip, beats }
}

fn beats_at(floor: Floor, stop: Stop, bursts: Bool) -> (Beat, Beat) {
  proved require obeys_machine(floor.puzzle.maze, stop) and bursts == not is_listed(stop.text_out)
  claim is_shown_rightly(floor, stop, result.0, result.1)
  claim never panics

  site = floor.plan.sites[stop.machine]
  at_work: Beat = if site.exits is :fork(_, _) { :question(stop) } else { :change(stop) }
  (at_work, if bursts { :burst(stop) } else { :ride(site.tube_to(stop.next), stop.text_out) })
}

fn Beat.seconds(self) -> F64 {
  match self {
    :ride(tube, _) => 0.25 + 0.045 * F64(tube.length())
    :question(_) => 0.5
    :change(_) => 0.95
    :burst(_) => 0.9
  }
}

// This is none once the flight is over.
pub fn Flight.beat(self) -> read Beat? { @beats.get(@beats_played) }

// How far through its beat the flight is, from 0 to 1.
pub fn Flight.share(self) -> F64 { @seconds / (@beat()?.seconds() else 1.0) }

// A step never passes more than one beat, so a slow screen still shows them all.
pub fn Flight.advance(edit self, seconds: F64) {
  claim @beats_played <= old @beats_played + 1

  length = @beat()?.seconds() else return
  @seconds += seconds
  if @seconds >= length {
    @beats_played += 1
    @seconds = 0.0
  }
}

pub fn Flight.finish(edit self) { @beats_played = @beats.size }

pub fn Flight.busy_machine(self) -> Size? {
  if @beat() is some(:question(stop) | :change(stop)) { stop.machine } else { none }
}

pub fn Flight.stops_passed(self) -> List<Stop> {
  claim result == @trip.stops[..@beats_played / 2]

  @beats[..@beats_played].filter_map(beat => match beat {
    :question(stop) | :change(stop) => stop
    else => none
  })
}

pub fn Flight.tubes_ridden(self) -> List<Tube> {
  @beats[..@beats_played].filter_map(beat => if beat is :ride(tube, _) { tube } else { none })
}
