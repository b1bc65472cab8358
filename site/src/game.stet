// The state of play.
import json { Json }
import router
import storage
import ./building/clerks { Clerk, clerk_at }
import ./building/floors { floors }
import ./rules/dictionary { Word }
import ./rules/logbook { Logbook }
import ./rules/maze { Trip }

data Progress { logbooks: Map<Text, Logbook> = Map() }
Progress is Json

live progress = storage.slot("meddling-tubes", Progress {})

pub live number = (router.query("floor")?.to_int() else 1).clamp(1, floors.size)
pub live floor = floors[@number - 1]
pub live logbook = @progress.value.logbooks.get("{@number}") else Logbook()
pub live is_finished = @logbook.first_open_desk(@floor.puzzle) is none

pub var trip: Trip? = none

pub fn clerk(desk: Size) -> Clerk { clerk_at(@number, desk) }

pub fn send(word: Word) {
  key = "{@number}"
  @trip = @floor.puzzle.maze.send(word)
  @progress.change(it => it.logbooks.get_or_insert(key, Logbook()).note_sent(word))
}
