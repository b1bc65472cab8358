import test_tabs { BrowserTab, css, wait }
import ../building/shift { Shift }
import ../playing { is_flying, launch, play }
import ../rules/dictionary { Word, all_words }
import ../rules/maze { Machine, Maze, Place, Trip }
import ./drawing {
  Direction, Drawing, Line, Spot, attribute_of, children, lines_of, marks, only, open_shift,
  read_drawing, spot_of,
}

// What a player sees for a while. The word is what the letters spell at the end of that time.
type Scene = riding(tube: Line) | inside(machine: Spot) | bursting(Spot)
data Sight { scene: Scene, word: Text }

// Between them, these ride every tube that any word can, and burst at every station that any can.
fn telling_trips(maze: Maze) -> List<Trip> {
  var trips = List<Trip>(), seen = Set<(Size, Place?)>()
  for trip in all_words().map(word => maze.send(word)).sorted_by(trip => -trip.stops.size) {
    var is_new = false
    for i, stop in trip.stops {
      bursts = i == trip.stops.size - 1 and trip.ending is :burst(_)
      outcome: (Size, Place?) = (stop.machine, if bursts { none } else { stop.next })
      if not seen.has(outcome) { is_new = true }
      seen.add(outcome)
    }

    if is_new { trips.push(trip) }
  }

  trips
}

// Traces the trip on the drawing, as a player would with a finger.
fn traced(drawing: Drawing, maze: Maze, trip: Trip) -> List<Sight> {
  var tube = drawing.tube_from(drawing.inlet)
  var sights: List<Sight> = [Sight { scene: :riding(tube), word: trip.word }]
  for i, stop in trip.stops {
    spot = tube.end()
    sights.push(Sight { scene: :inside(spot), word: stop.text_out })
    if i == trip.stops.size - 1 and trip.ending is :burst(scraps) {
      sights.push(Sight { scene: :bursting(spot), word: scraps })
    } else {
      tube = drawing.tube_from(spot, sign: answer(maze.machines[stop.machine], stop.word_in))
      sights.push(Sight { scene: :riding(tube), word: stop.text_out })
    }
  }

  sights
}

fn answer(machine: Machine, word: Str) -> Str {
  :junction(question, _, _) = machine else return ""
  if question.is_true_of(word) { "yes" } else { "no" }
}

// Just one thing is ever happening, and the letters are over it.
fn scene_shown(tab: BrowserTab) -> Scene {
  letters = spot_of(tab, "g:has(> .letters)")
  match only(["canister", "busy", "blast"].filter(kind => tab.count(css(".board .{kind}")) > 0)) {
    "canister" => {
      tube = only(lines_of(tab, ".wake"))
      expect spot_of(tab, ".canister") == letters and tube.passes(letters)
      :riding(tube)
    }
    "busy" => {
      expect spot_of(tab, ".busy") == letters
      :inside(letters)
    }
    else => :bursting(spot_of(tab, "g:has(> .blast)"))
  }
}

// The letters that haven't faded away, from left to right.
fn word_shown(tab: BrowserTab) -> Text {
  children(tab, ".letters", ".tile")
    .filter(
      tile => attribute_of(tab, tile, "opacity").to_float() is some(opacity) and opacity > 0.1
    )
    .sorted_by(tile => spot_of(tab, tile).x.to_int_clamped(-999, 999))
    .map(tile => only(tab.texts(css(tile))).lower_ascii())
    .join("")
}

fn watch(tab: BrowserTab, word: Str) -> List<Sight> {
  launch(tab, word)
  var sights = List<Sight>()
  while is_flying(tab) {
    scene = scene_shown(tab)
    if sights.last()?.scene != scene {
      sights.push(Sight { scene, word: word_shown(tab) })
    } else if scene is :inside(_) {
      sights[sights.size - 1].word = word_shown(tab)
    }

    wait(100ms)
  }

  sights
}

fn tubes_in(sights: [Sight]) -> List<Line> {
  sights.filter_map(sight => if sight.scene is :riding(tube) { tube } else { none })
}

fn lines_marked(tab: BrowserTab, kind: Str) -> List<Line> {
  children(tab, ".board > svg", kind).flat_map(path => lines_of(tab, path))
}

test "the flight that's shown is the real trip, by every tube and to every burst" with test_tabs {
  set_time_limit(480s)
  (shift, direction) = each(
    (Shift.day(each(1..=12)), Direction.across),
    (each(Shift.day(6), Shift.day(11), Shift.night(1)), Direction.down),
  )
  tab = open_shift(shift, direction)
  tab.set_frame_rate(10)
  (drawing, maze) = (read_drawing(tab), shift.floor().puzzle.maze)

  var ridden = List<Line>()
  for trip in telling_trips(maze) {
    sights = traced(drawing, maze, trip)
    expect watch(tab, trip.word) == sights

    bursts = sights.filter_map(sight => if sight.scene is :bursting(spot) { spot } else { none })
    expect marks(tab, ".scorch").map(mark => mark.spot) == bursts

    expect lines_marked(tab, ".trail") == tubes_in(sights)
    ridden.append(tubes_in(sights))

    entries = trip.stops.map(stop => match answer(maze.machines[stop.machine], stop.word_in) {
      "" => stop.text_out.upper_ascii()
      reply => reply
    })

    expect tab.texts(css(".slip li:not(:first-child) > :last-child")) == entries
  }

  expect drawing.tubes.all(tube => ridden.has(tube))
}

test "the last hint gives a word that fills its order, by the tubes that it marks" with test_tabs {
  set_time_limit(120s)
  shift = each(Shift.day(each(1..=12)), Shift.night(1))
  tab = open_shift(shift, :across)
  (drawing, maze) = (read_drawing(tab), shift.floor().puzzle.maze)
  for row in children(tab, ".orders ul", "li") {
    for _ in 0..3 {
      tab.click(css("{row} button", text: "Hint"))
      wait(500ms)
    }

    word = Word.of(only(tab.texts(css("{row} .hint b"))).lower_ascii()) else panic("not a word")
    expect lines_marked(tab, ".hinted") == tubes_in(traced(drawing, maze, maze.send(word)))
    play(tab, word)
    expect tab.texts(css("{row}.filled .stars")) == ["☆☆☆"]
  }
}
