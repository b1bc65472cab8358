// The state of play.
import router
import ./building/clerks { Clerk, clerk_at }
import ./building/shift { Posting, Shift }
import ./flight { Flight }
import ./hint_pace { HintPace }
import ./rules/dictionary { Word, is_listed }
import ./rules/logbook { Logbook }
import ./saves
import ./sound { Noise }

// This is settled once, so that finishing a floor doesn't whisk the player off it.
var opening_shift = saves.opening_shift()

pub live shift = Shift.from_query(router.query("floor"), router.query("night")) else @opening_shift
live posting = Posting(@shift)
pub live floor = @posting.floor

// A word is saved as soon as it's sent, so that leaving in mid-flight loses nothing. The page goes
// on showing the logbook from before until the canister has landed.
data Dispatch { shift: Shift, flight: Flight, logbook_before: Logbook }

var latest: Dispatch? = none
live dispatch = if @latest?.shift == @shift { @latest } else { none }

pub live flight = @dispatch?.flight
pub live is_flying = @flight?.beat() is not none
pub live trip = @flight?.trip
pub live landed_trip = if @is_flying { none } else { @trip }

pub live is_delivered =
  @landed_trip is some(landed) and @floor.puzzle.filled_desk(landed.word) is not none

pub live stops_passed = @flight?.stops_passed() else []
pub live tubes_ridden = @flight?.tubes_ridden() else []
pub live busy_machine = @flight?.busy_machine()
pub live burst_station = @stops_passed.last_where(stop => not is_listed(stop.text_out))?.machine

live logbook_before = @dispatch?.logbook_before

pub live logbook = if @is_flying and @logbook_before is some(before) {
  before
} else {
  saves.logbook_for(@shift)
}

pub live is_finished = @logbook.is_finished(@floor.puzzle)

pub live has_just_finished =
  @is_finished and @logbook_before is some(before) and not before.is_finished(@floor.puzzle)

pub fn clerk(desk: Size) -> Clerk { clerk_at(@shift.number(), desk) }

var hint_pace = HintPace()

// This goes by the press's own time stamp, since a busy page can hear a double click's halves far
// apart.
pub fn press_hint(desk: Size, time_stamp: F64) {
  at = time_stamp.round().to_int() else panic("a press has no time")
  if @hint_pace.press(@shift, desk, at) { saves.record(@posting, :hint(desk)) }
}

// Choosing a route isn't a move, and isn't saved.
var chosen_route: Size? = none
pub live marked_desk = @logbook.marked_desk(@floor.puzzle, @chosen_route)

pub fn choose_route(desk: Size) { @chosen_route = desk }

// A new hint marks its own route, even if it was taken in another tab.
task forget_route_on_hint_or_leaving {
  restart on @logbook.total_hints(), @shift

  @chosen_route = none
}

pub fn start_over() {
  saves.erase_everything()
  @latest = none
  @hint_pace = HintPace()
  @opening_shift = :day(1)
  router.push(@opening_shift.address())
}

pub action send(word: Word) {
  restart if running

  @latest = Dispatch {
    shift: @shift,
    flight: Flight(@floor, word),
    logbook_before: saves.logbook_for(@shift),
  }

  saves.record(@posting, :send(word))
  sound.play(:whoosh)
  await fly()
}

fn fly() {
  var last_frame = await Window.next_frame()
  while @is_flying {
    now = await Window.next_frame()

    // A hidden tab gets no frames, so a long gap counts as a short one.
    seconds = min(now - last_frame, 100.0) / 1000.0
    last_frame = now
    advance(seconds)
  }
}

fn advance(seconds: F64) {
  beats_played = @flight?.beats_played
  if edit @latest is some(dispatch) { dispatch.flight.advance(seconds) }
  if @flight?.beats_played != beats_played { sound_beat() }
}

pub fn skip_ahead() {
  if edit @latest is some(dispatch) { dispatch.flight.finish() }
  sound_beat()
}

fn sound_beat() {
  if @flight is some(flight) and noise_of(flight) is some(noise) { sound.play(noise) }
}

fn noise_of(flight: Flight) -> Noise? {
  match flight.beat() {
    some(:ride(_, _)) => :whoosh
    some(:question(_)) => :click
    some(:change(_)) => :clatter
    some(:burst(_)) => :pop
    none if flight.trip.ending is :burst(_) => none
    none => if @is_delivered { :bell } else { :grumble }
  }
}

task forget_flight_on_leaving {
  restart on @shift

  @latest = none
}
