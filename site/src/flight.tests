import ./building/floors { day_floor }
import ./rules/dictionary { Word }

fn first_floor_flight(word: Word) -> Flight { Flight(day_floor(1), word) }

fn story(take flight: Flight) -> Text {
  var told = List<Text>()
  while flight.beat() is some(beat) {
    told.push(match beat {
      :ride(_, word) => "ride {word}"
      :question(_) => "question"
      :change(_) => "change"
      :burst(stop) => "burst {stop.text_out}"
    })

    flight.advance(60.0)
  }

  told.join(", ")
}

expect story(first_floor_flight("rats")) == "ride rats, question, ride rats, change, ride star"
expect story(first_floor_flight("tube")) == "ride tube, question, ride tube, change, burst ube"

test "a flight tells only of what has happened so far" {
  var flight = first_floor_flight("rats")
  flight.advance(60.0)
  flight.advance(0.25)
  expect flight.share() == 0.5
  expect flight.stops_passed().is_empty() and flight.tubes_ridden() == [day_floor(1).plan.inlet]
  flight.finish()
  expect flight.stops_passed() == flight.trip.stops
  expect flight.tubes_ridden().map(tube => tube.to) == [:machine(0), :machine(1), :desk(1)]
}
