import ./samples { small_puzzle }

test "an order is credited to the first word that delivered it" {
  var logbook = Logbook()
  logbook.note_sent("pots")
  logbook.note_sent("grain")
  logbook.note_sent("train")
  logbook.note_sent("grain")
  expect logbook.sent == ["pots", "grain", "train"]
  expect logbook.filled_by(small_puzzle(), 1) == "grain"
  expect logbook.filled_by(small_puzzle(), 0) is none
  expect not logbook.is_finished(small_puzzle())
  logbook.note_sent("rats")
  expect logbook.is_finished(small_puzzle())
  expect logbook.total_stars(small_puzzle()) == 6
}

test "each hint costs its own order a star, down to none" {
  hints = each(0..=4)
  var logbook = Logbook()
  for _ in 0..hints { logbook.take_hint(small_puzzle(), 0) }
  expect logbook.total_stars(small_puzzle()) == 0
  logbook.note_sent("rats")
  logbook.note_sent("train")
  expect logbook.stars(small_puzzle(), 0) == [3, 2, 1, 0, 0][hints]
  expect logbook.stars(small_puzzle(), 1) == 3
}

test "a saved word that's no longer in the dictionary fills nothing" {
  expect Logbook { sent: ["zrain"] }.filled_by(small_puzzle(), 1) is none
}
