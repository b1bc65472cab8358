import ../building/floors { day_floors }
import ./course { Course }

fn covers(machine: Point, point: Point, margin: F64) -> Bool {
  (point.x - machine.x).abs() < machine_width / 2.0 + margin
    and (point.y - machine.y).abs() < machine_height / 2.0 + margin
}

test "no tube runs under a machine that it has nothing to do with" {
  layout = each(Layout.wide, Layout.tall)
  for floor in day_floors() {
    for tube in floor.plan.tubes() {
      course = Course(tube, layout)
      points = List.filled_by(51, i => course.bearing_at(F64(i) / 50.0).point)
      for site in floor.plan.sites {
        if site.cell == tube.corners.first() or site.cell == tube.corners.last() { continue }
        expect not points.any(point => covers(layout.point(site.cell), point, 14.0))
      }
    }
  }
}

test "a course runs from one end of its tube to the other, round the bend" {
  corners = [Cell { column: 0, row: 0 }, Cell { column: 4, row: 0 }, Cell { column: 4, row: 2 }]
  course = Course(Tube { corners, to: :desk(0) }, :wide)
  expect course.bearing_at(0.0).transform() == "translate(60.0 96.0) rotate(0)"
  expect course.bearing_at(1.0).transform() == "translate(240.0 248.0) rotate(90)"
}

data Patch { middle: Point, width: F64, height: F64 }

fn Patch.overlaps(self, other: Patch) -> Bool {
  (@middle.x - other.middle.x).abs() < (@width + other.width) / 2.0
    and (@middle.y - other.middle.y).abs() < (@height + other.height) / 2.0
}

// A tube's glass, as a run of small squares.
fn glass(tube: Tube, layout: Layout) -> List<Patch> {
  (course, steps) = (Course(tube, layout), tube.length() * 8)
  List.filled_by(steps + 1, i => Patch {
    middle: course.bearing_at(F64(i) / F64(steps)).point,
    width: 24.0,
    height: 24.0,
  })
}

test "every machine and room is in the picture, clear of the rest, and no room hides a tube" {
  layout = each(Layout.wide, Layout.tall)
  for floor in day_floors() {
    (plan, corner) = (floor.plan, layout.far_corner(floor.plan))
    rooms = plan.desks.map(desk => Patch { middle: layout.room(desk), width: 156.0, height: 142.0 })
    patches = rooms + plan.sites.map(site => Patch {
      middle: layout.point(site.cell),
      width: 132.0,
      height: 88.0,
    })

    for i, patch in patches {
      expect patch.width / 2.0 <= patch.middle.x <= corner.x - patch.width / 2.0
      expect patch.height / 2.0 <= patch.middle.y <= corner.y - patch.height / 2.0
      expect not patches[..i].any(other => other.overlaps(patch))
    }

    for desk, room in rooms {
      for tube in plan.tubes().filter(tube => tube.to != :desk(desk)) {
        expect not glass(tube, layout).any(patch => patch.overlaps(room))
      }
    }
  }
}

test "a yes or a no touches only its own tube, and no other machine" {
  layout = each(Layout.wide, Layout.tall)
  for floor in day_floors() {
    for site in floor.plan.sites.filter(site => site.exits is :fork(_, _)) {
      for tube in site.tubes() {
        sign = Patch { middle: layout.outlet(tube), width: 44.0, height: 24.0 }
        touched = floor.plan.tubes()
          .filter(other => glass(other, layout).any(patch => patch.overlaps(sign)))
        expect touched == [tube]
        for other in floor.plan.sites.filter(other => other != site) {
          expect not covers(layout.point(other.cell), sign.middle, 22.0)
        }
      }
    }
  }
}
