// Tells a press of Hint that asks for a hint from the second half of a double click.
import ./building/shift { Shift }

// For each order, this has the time of the press that took its last hint, in milliseconds.
pub type HintPace { taken_at: Map<(Shift, Size), Int> = Map() }

const pause_ms = 500

pub fn HintPace.new() -> HintPace { HintPace {} }

// Returns whether this press takes a hint.
pub fn HintPace.press(edit self, shift: Shift, desk: Size, at: Int) -> Bool {
  // A press is held up just when its own order's last hint was less than half a second ago.
  claim result == not (old @taken_at.get((shift, desk)) is some(last) and at - last < 500)

  // A press that's held up doesn't make the wait any longer, and no press holds up another order.
  claim if result { @taken_at.get((shift, desk)) == at } else { identical(self, old self) }
  claim every other: (Shift, Size) {
    other == (shift, desk) or @taken_at.get(other) == old @taken_at.get(other)
  }

  if @taken_at.get((shift, desk)) is some(last) and at - last < pause_ms { return false }
  @taken_at[(shift, desk)] = at
  true
}

test "the half second is counted from the press that took the hint" {
  var pace = HintPace()
  expect pace.press(:day(1), 0, at: 0)
  expect not pace.press(:day(1), 0, at: 499)
  expect pace.press(:day(1), 1, at: 499) and pace.press(:night(1), 0, at: 499)
  expect pace.press(:day(1), 0, at: 500)
  expect not pace.press(:day(1), 0, at: 999)
}
