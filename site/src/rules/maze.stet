// A maze of tubes, and the trip that a canister takes through it.
import ./dictionary { Word, is_listed }
import ./spelling { Change, Question }

// Where a tube leads.
pub type Place = machine(Size) | desk(Size)

pub type Machine =
  | station(change: Change, next: Place)
  | junction(question: Question, yes: Place, no: Place)

pub fn Machine.exits(self) -> List<Place> {
  match self {
    :station(_, next) => [next]
    :junction(_, yes, no) => [yes, no]
  }
}

fn Machine.clips(self) -> Bool { self is :station(:clip_first | :clip_last, _) }

// A canister always goes to the first machine first.
pub const entrance = Place.machine(0)

pub type Maze { pub readonly machines: List<Machine>, pub readonly desk_count: Size }
  claim is_sound(@machines, @desk_count)

// Every tube leads to something, and only a station that clips may send a canister back to an
// earlier machine. A word has only so many letters to lose, so no canister circles forever.
fn is_sound(machines: [Machine], desk_count: Size) -> Bool {
  machines.size > 0 and every index, machine in machines {
    machine.exits().all(place => {
      match place {
        :machine(next) => next < machines.size and (next > index or machine.clips())
        :desk(desk) => desk < desk_count
      }
    })
  }
}

// Returns none if a tube leads nowhere, or if a canister might never come out.
pub fn Maze.of(take machines: List<Machine>, desk_count: Size) -> Maze? {
  if is_sound(machines, desk_count) { Maze { machines, desk_count } } else { none }
}

// A canister's call at one machine. What goes in is always a word, but what comes out may not be.
pub data Stop { machine: Size, word_in: Word, text_out: Text, next: Place }

pub type Ending = arrived(desk: Size, word: Word) | burst(scraps: Text)

pub data Trip { word: Word, stops: List<Stop>, ending: Ending }

// The machine acts on the word that it's handed, and knows nothing of the word that was sent.
pub spec fn obeys_machine(maze: Maze, stop: Stop) -> Bool {
  stop.machine < maze.machines.size and match maze.machines[stop.machine] {
    :station(change, next) => stop.text_out == change.apply(stop.word_in) and stop.next == next
    :junction(question, yes, no) => stop.text_out == stop.word_in
      and stop.next == if question.is_true_of(stop.word_in) { yes } else { no }
  }
}

// Each machine is handed just what the one before it put out, by the tube that that one chose.
spec fn is_unbroken(start: Place, word: Str, stops: [Stop]) -> Bool {
  every i in 0..stops.size {
    if i == 0 {
      Place.machine(stops[0].machine) == start and stops[0].word_in == word
    } else {
      Place.machine(stops[i].machine) == stops[i - 1].next
        and stops[i].word_in == stops[i - 1].text_out
    }
  }
}

spec fn ends_rightly(last: Stop, ending: Ending) -> Bool {
  match ending {
    :arrived(desk, word) => last.next == :desk(desk) and last.text_out == word
    :burst(scraps) => last.text_out == scraps and not is_listed(scraps)
  }
}

pub fn Maze.send(self, word: Word) -> Trip {
  claim terminates
  claim never panics
  claim result.word == word and is_unbroken(entrance, word, result.stops)
  claim every stop in result.stops { obeys_machine(self, stop) }
  claim result.stops.last() is some(last) and ends_rightly(last, result.ending)
  claim if result.ending is :arrived(desk, _) { desk < @desk_count }

  @send_from(0, word)
}

// The rest of the trip, for a canister that carries this word into this machine.
pub fn Maze.send_from(self, start: Size, word: Word) -> Trip {
  require start < @machines.size
  claim terminates
  claim never panics
  claim result.word == word and is_unbroken(:machine(start), word, result.stops)
  claim every stop in result.stops { obeys_machine(self, stop) }
  claim result.stops.last() is some(last) and ends_rightly(last, result.ending)
  claim if result.ending is :arrived(desk, _) { desk < @desk_count }

  var stops = List<Stop>(), machine = start, contents: Word = word
  loop {
    invariant machine < @machines.size
    invariant is_unbroken(:machine(start), word, stops)
      and every stop in stops { obeys_machine(self, stop) }
    invariant match stops.last() {
      some(last) => last.next == :machine(machine) and last.text_out == contents
      none => machine == start and contents == word
    }

    decreases (contents.char_list().size, @machines.size - machine)

    stop = @call_at(machine, contents)
    stops.push(stop)
    contents = Word.of(stop.text_out)
      else return Trip { word, stops, ending: :burst(stop.text_out) }
    match stop.next {
      :desk(desk) => return Trip { word, stops, ending: :arrived(desk, contents) }
      :machine(next) => machine = next
    }
  }
}

fn Maze.call_at(self, machine: Size, word: Word) -> Stop {
  match @machines[machine] {
    :station(change, next) => Stop { machine, word_in: word, text_out: change.apply(word), next }
    :junction(question, yes, no) => {
      next = if question.is_true_of(word) { yes } else { no }
      Stop { machine, word_in: word, text_out: word, next }
    }
  }
}

// A machine knows nothing of how a canister got there, so a trip can be taken up at any of its
// stops.
pub proof fn ends_alike_from_any_stop(maze: Maze, word: Word, at: Size) {
  spec trip = maze.send(word)

  require at < trip.stops.size

  claim maze.send_from(trip.stops[at].machine, trip.stops[at].word_in).ending == trip.ending

  ends_alike(maze, trip, at, maze.send_from(trip.stops[at].machine, trip.stops[at].word_in), 0)
}

spec fn is_trip_from(maze: Maze, start: Place, trip: Trip) -> Bool {
  is_unbroken(start, trip.word, trip.stops)
    and (every stop in trip.stops { obeys_machine(maze, stop) })
    and trip.stops.last() is some(last)
    and ends_rightly(last, trip.ending)
}

proof fn ends_alike(maze: Maze, whole: Trip, at: Int, rest: Trip, rest_at: Int) {
  require 0 <= at < whole.stops.size and 0 <= rest_at < rest.stops.size
  require is_trip_from(maze, entrance, whole)
  require is_trip_from(maze, :machine(rest.stops[0].machine), rest)
  require whole.stops[at].machine == rest.stops[rest_at].machine
  require whole.stops[at].word_in == rest.stops[rest_at].word_in
  claim whole.ending == rest.ending
  decreases whole.stops.size - at

  if at + 1 < whole.stops.size and rest_at + 1 < rest.stops.size {
    ends_alike(maze, whole, at + 1, rest, rest_at + 1)
  }
}
