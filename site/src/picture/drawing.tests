// Reads the picture back from the page, as a player sees it. This knows nothing of the plan or the
// layout, so it shares none of their mistakes.
import test_tabs { BrowserTab, css }
import ../building/shift { Shift }
import ../playing { open_muted }

pub data Spot { x: F64, y: F64 }

// Something that's drawn at a spot, with the words on it.
pub data Mark { spot: Spot, words: Text }

pub data Line { spots: List<Spot> }

pub data Drawing {
  inlet: Spot,
  tubes: List<Line> = [],
  // An arrow's words are its angle.
  arrows: List<Mark> = [],
  machines: List<Mark> = [],
  exit_signs: List<Mark> = [],
  rooms: List<Mark> = [],
}

// The tubes run across on a laptop, and down on a phone.
pub type Direction = across | down

pub fn open_shift(shift: Shift, direction: Direction) -> BrowserTab {
  tab = open_muted("/{shift.address()}")
  if direction == :down { tab.resize(360, 740) }
  tab
}

// Reads two numbers, such as "60.0 248.0".
fn spot_in(text: Str) -> Spot {
  [x, y] = text.words().list().filter_map(number => number.to_float()) else panic("not a spot")
  Spot { x, y }
}

pub fn attribute_of(tab: BrowserTab, selector: Str, name: Str) -> Text {
  tab.attribute(css(selector), name) else ""
}

// What's in the brackets after a step of an element's transform.
fn transform_of(tab: BrowserTab, selector: Str, step: Str) -> Text {
  transform = attribute_of(tab, selector, "transform")
  (transform.cut_text("{step}(").1 else "").cut(')').0
}

pub fn spot_of(tab: BrowserTab, selector: Str) -> Spot {
  spot_in(transform_of(tab, selector, "translate"))
}

pub fn lines_of(tab: BrowserTab, selector: Str) -> List<Line> {
  path = attribute_of(tab, selector, "d")
  path.split('M').list()[1..].map(line => Line { spots: line.split('L').list().map(spot_in) })
}

// A selector for each of a parent's children that's of this kind.
pub fn children(tab: BrowserTab, parent: Str, kind: Str) -> List<Text> {
  List
    .filled_by(tab.count(css("{parent} > *")), i => "{parent} > {kind}:nth-child({i + 1})")
    .filter(child => tab.count(css(child)) == 1)
}

const picture = ".board > svg"

pub fn marks(tab: BrowserTab, kind: Str) -> List<Mark> {
  children(tab, picture, kind).map(child => Mark {
    spot: spot_of(tab, child),
    words: tab.texts(css("{child} text")).join(" "),
  })
}

pub fn read_drawing(tab: BrowserTab) -> Drawing {
  var drawing = Drawing {
    inlet: spot_of(tab, ".inlet"),
    machines: marks(tab, "g:has(> .station, > .junction)"),
    exit_signs: marks(tab, ".exit"),
    rooms: marks(tab, "g:has(> .room)"),
  }

  for bundle in children(tab, picture, ".tube") {
    drawing.tubes.append(lines_of(tab, "{bundle} > .glass"))
    for arrow in children(tab, bundle, ".arrow") {
      words = transform_of(tab, arrow, "rotate")
      drawing.arrows.push(Mark { spot: spot_of(tab, arrow), words })
    }
  }

  drawing
}

pub fn Line.start(self) -> Spot { @spots[0] }

pub fn Line.end(self) -> Spot { @spots[@spots.size - 1] }

fn distance(a: Spot, b: Spot) -> F64 { (a.x - b.x).hypot(a.y - b.y) }

// The angle at which the line runs through this spot, or none if it doesn't.
pub fn Line.degrees_at(self, spot: Spot) -> F64? {
  for i in 1..@spots.size {
    (from, to) = (@spots[i - 1], @spots[i])
    (across, down) = (to.x - from.x, to.y - from.y)
    along =
      ((spot.x - from.x) * across + (spot.y - from.y) * down) / (across * across + down * down)
    share = along.clamp(0.0, 1.0)

    // The page rounds its numbers to a tenth.
    if distance(spot, Spot { x: from.x + across * share, y: from.y + down * share }) < 0.2 {
      return down.atan2(across).to_degrees()
    }
  }

  none
}

pub fn Line.passes(self, spot: Spot) -> Bool { @degrees_at(spot) is not none }

pub fn only<T: Copy>(found: [T]) -> T {
  expect found.size == 1
  found[0]
}

// A station's tube has no sign, and each of a junction's has "yes" or "no".
pub fn Drawing.tube_from(self, start: Spot, sign: Str = "") -> Line {
  only(@tubes.filter(tube => tube.start() == start and @signs_on(tube) == sign))
}

fn Drawing.signs_on(self, tube: Line) -> Text {
  near = @exit_signs.filter(sign => distance(sign.spot, tube.start()) < 80.0)
  near.filter(sign => tube.passes(sign.spot)).map(sign => copy sign.words).join(" ")
}

pub fn Drawing.machine_at(self, spot: Spot) -> Mark {
  only(@machines.filter(machine => machine.spot == spot))
}

// A room is drawn 156 wide and 142 high, and a tube ends in the middle of its left or top wall.
pub fn Drawing.room_at(self, end: Spot) -> Mark {
  middles = [Spot { ..end, x: end.x + 78.0 }, Spot { ..end, y: end.y + 71.0 }]
  only(@rooms.filter(room => middles.has(room.spot)))
}
