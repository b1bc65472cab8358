// The line down the middle of a tube. The tube is drawn along it, and the canister rides it.
import ../building/plan { Tube }
import ./layout { Layout, Point, blend }

const bend_radius = 30.0
const points_in_bend = 8

pub type Course { corners: List<Point> }

// A point on a course, and the direction of travel there.
pub data Bearing { point: Point, degrees: F64 }

pub fn Bearing.transform(self) -> Text { "{@point.translation()} rotate({@degrees.to_fixed(0)})" }

pub fn Course.new(tube: Tube, layout: Layout) -> Course {
  Course { corners: tube.corners.map(cell => layout.point(cell)) }
}

pub fn Course.points(self) -> List<Point> {
  [@corners[0]] + @bends().flat_map(bend => bend) + [@corners[@corners.size - 1]]
}

pub fn Course.bends(self) -> List<List<Point>> {
  List.filled_by(@corners.size - 2, i => rounded(@corners[i], @corners[i + 1], @corners[i + 2]))
}

fn rounded(before: Point, corner: Point, after: Point) -> List<Point> {
  (start, end) = (corner.toward(before, bend_radius), corner.toward(after, bend_radius))
  List.filled_by(points_in_bend, i => {
    share = F64(i) / F64(points_in_bend - 1)
    Point {
      x: blend(blend(start.x, corner.x, share), blend(corner.x, end.x, share), share),
      y: blend(blend(start.y, corner.y, share), blend(corner.y, end.y, share), share),
    }
  })
}

// The middle of each straight stretch, for an arrow that shows which way the air blows.
pub fn Course.signposts(self) -> List<Bearing> {
  List.filled_by(@corners.size - 1, i => {
    (from, to) = (@corners[i], @corners[i + 1])
    Bearing { point: from.toward(to, from.distance_to(to) / 2.0), degrees: from.degrees_to(to) }
  })
}

// The share runs from 0 at the start of the course to 1 at its end.
pub fn Course.bearing_at(self, share: F64) -> Bearing {
  points = @points()
  lengths = List.filled_by(points.size - 1, i => points[i].distance_to(points[i + 1]))
  var left = lengths.sum() * share, i = 0
  while i < lengths.size - 1 and left > lengths[i] {
    left -= lengths[i]
    i += 1
  }

  Bearing {
    point: points[i].toward(points[i + 1], left),
    degrees: points[i].degrees_to(points[i + 1]),
  }
}

pub fn path_through(points: [Point]) -> Text {
  "M" + points.map(point => "{point.x.to_fixed(1)} {point.y.to_fixed(1)}").join("L")
}
