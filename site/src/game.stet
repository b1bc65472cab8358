// The state of play.
import json { Json }
import router
import storage
import ./building/clerks { Clerk, clerk_at }
import ./building/floors { floors }
import ./flight { Flight }
import ./rules/dictionary { Word }
import ./rules/logbook { Logbook }

data Progress { logbooks: Map<Text, Logbook> = Map() }
Progress is Json

live progress = storage.slot("meddling-tubes", Progress {})

pub live number = (router.query("floor")?.to_int() else 1).clamp(1, floors.size)
pub live floor = floors[@number - 1]

// A word is saved as soon as it's sent, so that leaving in mid-flight loses nothing. The page goes
// on showing the logbook from before until the canister has landed.
data Dispatch { number: Int, flight: Flight, logbook_before: Logbook }

var latest: Dispatch? = none
live dispatch = if @latest?.number == @number { @latest } else { none }

pub live flight = @dispatch?.flight
pub live is_flying = @flight?.beat() is not none
pub live trip = @flight?.trip
pub live landed_trip = if @is_flying { none } else { @trip }
pub live stops_passed = @flight?.stops_passed() else []
pub live tubes_ridden = @flight?.tubes_ridden() else []

pub live busy_machine = if @flight?.beat() is some(:question(stop) | :change(stop)) {
  some(stop.machine)
} else {
  none
}

live saved_logbook = @progress.value.logbooks.get("{@number}") else Logbook()

pub live logbook = if @is_flying and @dispatch is some(dispatch) {
  dispatch.logbook_before
} else {
  @saved_logbook
}

pub live is_finished = @logbook.first_open_desk(@floor.puzzle) is none

pub fn clerk(desk: Size) -> Clerk { clerk_at(@number, desk) }

pub fn take_hint(desk: Size) {
  (key, puzzle) = ("{@number}", copy @floor.puzzle)
  @progress.change(it => it.logbooks.get_or_insert(key, Logbook()).take_hint(puzzle, desk))
}

pub action send(word: Word) {
  restart if running

  key = "{@number}"
  @latest = Dispatch {
    number: @number,
    flight: Flight(@floor.plan, @floor.puzzle.maze.send(word)),
    logbook_before: @saved_logbook,
  }

  @progress.change(it => it.logbooks.get_or_insert(key, Logbook()).note_sent(word))
  await fly()
}

fn fly() {
  var last_frame = await Window.next_frame()
  while @is_flying {
    now = await Window.next_frame()

    // A hidden tab gets no frames, so a long gap counts as a short one.
    if edit @latest is some(dispatch) {
      dispatch.flight.advance(min(now - last_frame, 100.0) / 1000.0)
    }

    last_frame = now
  }

  // The player may have left the floor while the canister was still on its way.
  skip_ahead()
}

pub fn skip_ahead() {
  if edit @latest is some(dispatch) { dispatch.flight.finish() }
}
