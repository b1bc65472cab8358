// What a player has done on one floor. Only their moves are kept, and the deliveries and stars are
// worked out from those, so the two can't disagree.
import json { Json }
import ./dictionary { Word }
import ./puzzle { Puzzle }

// Each hint costs a star, and the last one gives the answer away.
pub const most_stars = 3

pub type Logbook {
  // These are plain text, so that a saved game outlasts a word's removal from the dictionary.
  pub readonly sent: List<Text> = [],
  // A desk is listed once for each hint that was taken for it.
  hinted_desks: List<Size> = [],
}

pub Logbook is Json

pub fn Logbook.new() -> Logbook { Logbook {} }

// A word that's sent again takes the same trip, so it's only noted once.
pub fn Logbook.note_sent(edit self, word: Word) {
  // Whichever word it is, it fills the order that it delivers, and no other.
  claim every puzzle: Puzzle {
    every desk, order in puzzle.orders {
      spec delivers = puzzle.maze.send(word).ending == :arrived(desk, order.wanted)
      @is_filled(puzzle, desk) == (delivers or (old self).is_filled(puzzle, desk))
    }
  }

  // An experiment never costs the player anything.
  claim every puzzle: Puzzle {
    every desk in 0..puzzle.orders.size { @stars(puzzle, desk) >= (old self).stars(puzzle, desk) }
  }

  if not @sent.has(word) { @sent.push(word) }
}

// Does nothing if the order is filled already, or if there are no hints left for it.
pub fn Logbook.take_hint(edit self, puzzle: Puzzle, desk: Size) {
  claim @sent == old @sent
  claim every other: Size {
    if (old self).is_filled(puzzle, other) {
      @stars(puzzle, other) == (old self).stars(puzzle, other)
    }
  }

  if not @is_filled(puzzle, desk) and @hints(desk) < most_stars { @hinted_desks.push(desk) }
}

pub fn Logbook.hints(self, desk: Size) -> Int {
  min(@hinted_desks.count(hinted => hinted == desk), most_stars)
}

pub fn Logbook.total_hints(self) -> Size { @hinted_desks.size }

// A hint pays for its order's route, which can then be seen until the order is filled.
fn Logbook.has_route(self, puzzle: Puzzle, desk: Size) -> Bool {
  desk < puzzle.orders.size and @hinted_desks.has(desk) and not @is_filled(puzzle, desk)
}

// The order whose route is marked, given the one that the player has chosen to see, if any.
pub fn Logbook.marked_desk(self, puzzle: Puzzle, chosen: Size?) -> Size? {
  // Whatever is chosen, a route that hasn't been paid for is never shown, and nor is a filled one.
  claim if result is some(desk) {
    desk < puzzle.orders.size and @hints(desk) > 0 and not @is_filled(puzzle, desk)
  }

  // Any route that has been paid for can be chosen, and one is marked while there is one.
  claim every desk in 0..puzzle.orders.size {
    if @hints(desk) > 0 and not @is_filled(puzzle, desk) {
      result is not none and (chosen != desk or result == desk)
    }
  }

  // Otherwise it's the open order that was hinted last.
  claim every i, desk in @hinted_desks {
    if result != chosen and desk < puzzle.orders.size and not @is_filled(puzzle, desk) {
      any later in i..@hinted_desks.size { result == @hinted_desks[later] }
    }
  }

  if chosen is some(desk) and @has_route(puzzle, desk) { return desk }
  @hinted_desks.last_where(desk => @has_route(puzzle, desk))
}

// The first word that delivered this desk's order.
pub fn Logbook.filled_by(self, puzzle: Puzzle, desk: Size) -> Text? {
  @sent.first_where(text => fills(puzzle, text, desk))
}

fn fills(puzzle: Puzzle, text: Str, desk: Size) -> Bool {
  word = Word.of(text) else return false
  puzzle.filled_desk(word) == desk
}

pub fn Logbook.is_filled(self, puzzle: Puzzle, desk: Size) -> Bool {
  @filled_by(puzzle, desk) is not none
}

pub fn Logbook.is_finished(self, puzzle: Puzzle) -> Bool {
  claim result == every desk in 0..puzzle.orders.size { @is_filled(puzzle, desk) }

  for desk in 0..puzzle.orders.size {
    if not @is_filled(puzzle, desk) { return false }
  }

  true
}

pub fn Logbook.stars(self, puzzle: Puzzle, desk: Size) -> Int {
  claim 0 <= result <= most_stars
  claim result
    == if @is_filled(puzzle, desk) { max(3 - @hinted_desks.count_of(desk), 0) } else { 0 }

  if @is_filled(puzzle, desk) { most_stars - @hints(desk) } else { 0 }
}

pub fn Logbook.total_stars(self, puzzle: Puzzle) -> Int {
  List.filled_by(puzzle.orders.size, desk => @stars(puzzle, desk)).sum()
}
