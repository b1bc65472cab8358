import test_tabs { css }
import ../building/shift { Shift }
import ../playing { orders }
import ../rules/maze { Machine, Place }
import ./drawing { Direction, Drawing, Line, Spot, open_shift, read_drawing }

// All that's written on a machine. This doesn't use wording.stet, which it checks.
fn signs(machine: Machine) -> Text {
  match machine {
    :station(:clip_first, _) => "clip first"
    :station(:clip_last, _) => "clip last"
    :station(:reverse, _) => "reverse"
    :station(:replace(from, to), _) => "{from} {to} replace"
    :station(:trade(one, other), _) => "{one} {other} trade"
    :station(:next_vowel, _) => "aeiou next vowel"
    :station(:next_initial, _) => "+1 bump first"
    :junction(:longer_than(length), _, _) => "longer than {length}?"
    :junction(:has_length(length), _, _) => "length is {length}?"
    :junction(:starts_with(letter), _, _) => "starts with {letter}?"
    :junction(:ends_with(letter), _, _) => "ends in {letter}?"
    :junction(:contains(letter), _, _) => "contains {letter}?"
    :junction(:starts_a_to_m, _, _) => "starts with a–m?"
  }
}

test "followed from the inlet, the tubes that are drawn are the maze that words go through"
    with test_tabs {
  set_time_limit(120s)
  shift = each(Shift.day(each(1..=12)), Shift.night(each(each(1..=10), 999_999_999)))
  direction = each(Direction.all)
  tab = open_shift(shift, direction)
  (drawing, puzzle) = (read_drawing(tab), shift.floor().puzzle)
  inlet_tube = drawing.tube_from(drawing.inlet)
  expect inlet_tube.degrees_at(drawing.inlet) == if direction == :down { 90.0 } else { 0.0 }

  var spots = Map<Place, Spot>(), followed = List<Line>()
  var waiting: List<(Line, Place)> = [(inlet_tube, :machine(0))]
  while waiting.pop() is some((tube, place)) {
    followed.push(tube)
    end = tube.end()
    if spots.get(place) is some(spot) {
      expect end == spot
      continue
    }

    spots[place] = end
    match place {
      :desk(desk) => {
        expect orders(tab)[desk].ends_with(" wants {puzzle.orders[desk].wanted.upper_ascii()}")
        expect drawing.room_at(end).words == orders(tab)[desk].replace(" wants", "")
      }
      :machine(index) => {
        machine = puzzle.maze.machines[index]
        expect drawing.machine_at(end).words.lower_ascii() == signs(machine)
        match machine {
          :station(_, next) => waiting.push((drawing.tube_from(end), next))
          :junction(_, yes, no) => {
            waiting.push((drawing.tube_from(end, sign: "yes"), yes))
            waiting.push((drawing.tube_from(end, sign: "no"), no))
          }
        }
      }
    }
  }

  // Everything that's drawn was met on the way.
  expect followed.size == drawing.tubes.size
  expect spots.size == drawing.machines.size + drawing.rooms.size
  expect drawing.exit_signs.size == 2 * tab.count(css(".board .junction"))

  // Each tube has an arrow, and no arrow points against the flow.
  for tube in drawing.tubes { expect drawing.arrows.any(arrow => tube.passes(arrow.spot)) }
  for arrow in drawing.arrows {
    flows = drawing.tubes.filter_map(tube => tube.degrees_at(arrow.spot))
    expect flows.any(degrees => degrees.to_fixed(0) == arrow.words)
  }
}
