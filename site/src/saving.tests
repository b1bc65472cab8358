// Makes the saved games that tests start from, and reads back what the page has saved. A save that
// stands for what players already have, or for a damaged one, is written out in its own test.
import json
import test_tabs { BrowserTab }
import ./building/shift { Posting, Shift }
import ./rules/logbook { Logbook }
import ./saved_game { Move, Progress }

// A full row of words to send again makes the field as tall as it gets.
pub const seven_words: List<Move> = [
  :send("frozen"), :send("valley"), :send("closer"), :send("clever"), :send("struck"),
  :send("bright"), :send("health"),
]

// On floor 12, these make the orders as wide and as tall as they get.
pub const four_hints: List<Move> = [:hint(0), :hint(1), :hint(2), :hint(3)]

// The page hears of this as another tab's save.
pub fn store_game(tab: BrowserTab, game: Progress) {
  tab.store(:local, "meddling-tubes", json.encode(game))
}

// Stores a game in which these moves have been made on each of the shifts.
pub fn store_moves(tab: BrowserTab, shifts: [Shift], moves: [Move]) {
  var game = Progress()
  for shift in shifts {
    posting = Posting(shift)
    for move in moves { game.play(posting, move) }
  }

  store_game(tab, game)
}

pub fn saved_logbook(tab: BrowserTab, shift: Shift) -> Logbook {
  text = tab.stored(:local, "meddling-tubes") else return Logbook()
  json.decode<Progress>(text).logbook_for(shift)
}
