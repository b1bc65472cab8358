// Where things go in the picture. The tubes run from left to right on a wide screen, and from top
// to bottom on a tall one.
import ../building/plan { Cell, Plan, Tube }

pub data Point { x: F64, y: F64 }

pub fn Point.distance_to(self, other: Point) -> F64 { (other.x - @x).hypot(other.y - @y) }

pub fn Point.degrees_to(self, other: Point) -> F64 {
  (other.y - @y).atan2(other.x - @x).to_degrees()
}

pub fn Point.toward(self, other: Point, distance: F64) -> Point {
  share = distance / @distance_to(other)
  Point { x: blend(@x, other.x, share), y: blend(@y, other.y, share) }
}

pub fn Point.translation(self) -> Text { "translate({@x.to_fixed(1)} {@y.to_fixed(1)})" }

pub fn blend(from: F64, to: F64, share: F64) -> F64 { from + (to - from) * share }

pub const machine_width = 128.0
pub const machine_height = 88.0
pub const room_width = 156.0
pub const room_height = 142.0

pub type Layout = wide | tall

pub fn Layout.point(self, cell: Cell) -> Point {
  (column, row) = (F64(cell.column), F64(cell.row))
  match self {
    :wide => Point { x: 60.0 + column * 45.0, y: 96.0 + row * 76.0 }
    :tall => Point { x: 88.0 + row * 83.0, y: 72.0 + column * 36.0 }
  }
}

// A tube ends at the wall of its desk's room, and this is the middle of that room.
pub fn Layout.room(self, desk: Cell) -> Point {
  wall = @point(desk)
  match self {
    :wide => Point { ..wall, x: wall.x + room_width / 2.0 }
    :tall => Point { ..wall, y: wall.y + room_height / 2.0 }
  }
}

pub fn Layout.far_corner(self, plan: Plan) -> Point {
  last = @room(Cell { column: plan.columns - 1, row: plan.rows - 1 })
  Point { x: last.x + room_width / 2.0 + 10.0, y: last.y + room_height / 2.0 + 10.0 }
}

// The place on a machine's rim where this tube leaves it.
pub fn Layout.outlet(self, tube: Tube) -> Point {
  (middle, corner) = (@point(tube.corners[0]), @point(tube.corners[1]))
  reach = if middle.y == corner.y { machine_width / 2.0 } else { machine_height / 2.0 }
  middle.toward(corner, reach + 6.0)
}
