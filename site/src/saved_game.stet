// All that a player has done: a logbook for each shift that they've played.
import json { Json }
import ./building/shift { Posting, Shift }
import ./rules/dictionary { Word }
import ./rules/logbook { Logbook, most_stars }

pub type Move = send(Word) | hint(desk: Size)

pub type Progress { logbooks: Map<Text, Logbook> = Map() }
  // No method, even one that's added later, may forget a word that was sent.
  claim every method {
    every shift: Shift {
      (old self).logbook_for(shift).sent.is_prefix_of(@logbook_for(shift).sent)
    }
  }

pub Progress is Json

pub fn Progress.new() -> Progress { Progress {} }

pub fn Progress.logbook_for(self, shift: Shift) -> Logbook {
  @logbooks.get(shift.name()) else Logbook()
}

pub fn Progress.is_finished(self, shift: Shift) -> Bool {
  @logbook_for(shift).is_finished(shift.floor().puzzle)
}

// Of the nights before the first fresh one, the player goes on with the one that they began last,
// unless it's finished. Only that one is looked at, since a night takes a while to generate.
pub fn Progress.next_night(self) -> Shift {
  var begun = Map<Text, Shift>(), fresh = Shift.night(1)
  while @logbooks.has(fresh.name()) {
    begun[fresh.name()] = fresh
    fresh = fresh.next() else break
  }

  // The logbooks are in the order that they were begun.
  latest = @logbooks.keys().filter_map(name => begun.get(name)).last() else return fresh
  if @is_finished(latest) { fresh } else { latest }
}

pub fn Progress.play(edit self, posting: Posting, move: Move) {
  spec puzzle = posting.floor.puzzle
  spec was = old @logbook_for(posting.shift)

  // A move on one floor or night leaves all the others alone.
  claim every other: Shift {
    other == posting.shift or identical(@logbook_for(other), (old self).logbook_for(other))
  }

  // It fills the order that it delivers, and no other, and takes away no delivery and no star.
  claim every desk, order in puzzle.orders {
    spec delivers =
      move is :send(word) and puzzle.maze.send(word).ending == :arrived(desk, order.wanted)
    @logbook_for(posting.shift).is_filled(puzzle, desk) == (delivers or was.is_filled(puzzle, desk))
  }

  claim every desk in 0..puzzle.orders.size {
    @logbook_for(posting.shift).stars(puzzle, desk) >= was.stars(puzzle, desk)
  }

  // Only a hint that's asked for is charged, and only to its own order.
  claim every desk: Size {
    if move == :hint(desk) and not was.is_filled(puzzle, desk) {
      @logbook_for(posting.shift).hints(desk) == min(was.hints(desk) + 1, most_stars)
    } else {
      @logbook_for(posting.shift).hints(desk) == was.hints(desk)
    }
  }

  edit logbook = @logbooks.get_or_insert(posting.shift.name(), Logbook())
  match move {
    :send(word) => logbook.note_sent(word)
    :hint(desk) => logbook.take_hint(posting.floor.puzzle, desk)
  }
}
