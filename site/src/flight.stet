// A trip, played out over time.
import ./building/plan { Plan, Tube }
import ./rules/maze { Stop, Trip }

pub type Beat = ride(tube: Tube, word: Text) | question(Stop) | change(Stop) | burst(Stop)

pub type Flight {
  pub readonly trip: Trip,
  beats: List<Beat>,
  pub readonly beats_played: Size = 0,
  // This counts from the start of the beat that's playing.
  seconds: F64 = 0.0,
}

pub fn Flight.new(plan: Plan, take trip: Trip) -> Flight {
  var beats: List<Beat> = [:ride(plan.inlet, trip.word)]
  for i, stop in trip.stops {
    site = plan.sites[stop.machine]
    beats.push(if site.exits is :fork(_, _) { :question(stop) } else { :change(stop) })
    is_last = i == trip.stops.size - 1
    beats.push(
      if is_last and trip.ending is :burst(_) {
        :burst(stop)
      } else {
        :ride(site.tube_to(stop.next), stop.text_out)
      }
    )
  }

  Flight { trip, beats }
}

fn Beat.seconds(self) -> F64 {
  match self {
    :ride(tube, _) => 0.25 + 0.045 * F64(tube.length())
    :question(_) => 0.5
    :change(_) => 0.95
    :burst(_) => 0.9
  }
}

// This is none once the flight is over.
pub fn Flight.beat(self) -> read Beat? { @beats.get(@beats_played) }

// How far through its beat the flight is, from 0 to 1.
pub fn Flight.share(self) -> F64 { @seconds / (@beat()?.seconds() else 1.0) }

// A step never passes more than one beat, so a slow screen still shows them all.
pub fn Flight.advance(edit self, seconds: F64) {
  length = @beat()?.seconds() else return
  @seconds += seconds
  if @seconds >= length {
    @beats_played += 1
    @seconds = 0.0
  }
}

pub fn Flight.finish(edit self) { @beats_played = @beats.size }

pub fn Flight.busy_machine(self) -> Size? {
  if @beat() is some(:question(stop) | :change(stop)) { stop.machine } else { none }
}

pub fn Flight.stops_passed(self) -> List<Stop> {
  @beats[..@beats_played].filter_map(beat => match beat {
    :question(stop) | :change(stop) => stop
    else => none
  })
}

pub fn Flight.tubes_ridden(self) -> List<Tube> {
  @beats[..@beats_played].filter_map(beat => if beat is :ride(tube, _) { tube } else { none })
}
