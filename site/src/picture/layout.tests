import ../building/floors { day_floors }
import ./course { Course }

fn covers(machine: Point, point: Point, margin: F64) -> Bool {
  (point.x - machine.x).abs() < machine_width / 2.0 + margin
    and (point.y - machine.y).abs() < machine_height / 2.0 + margin
}

test "no tube runs under a machine that it has nothing to do with" {
  layout = each(Layout.wide, Layout.tall)
  for floor in day_floors() {
    for tube in floor.plan.tubes() {
      course = Course(tube, layout)
      points = List.filled_by(51, i => course.bearing_at(F64(i) / 50.0).point)
      for site in floor.plan.sites {
        if site.cell == tube.corners.first() or site.cell == tube.corners.last() { continue }
        expect not points.any(point => covers(layout.point(site.cell), point, 14.0))
      }
    }
  }
}

test "a course runs from one end of its tube to the other, round the bend" {
  corners = [Cell { column: 0, row: 0 }, Cell { column: 4, row: 0 }, Cell { column: 4, row: 2 }]
  course = Course(Tube { corners, to: :desk(0) }, :wide)
  expect course.bearing_at(0.0).transform() == "translate(60.0 96.0) rotate(0)"
  expect course.bearing_at(1.0).transform() == "translate(240.0 248.0) rotate(90)"
}
