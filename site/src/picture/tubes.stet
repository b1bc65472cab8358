// Glass tubes with brass elbows.
import ../building/plan { Plan, Tube }
import ../rules/maze { Place }
import ./course { Course, path_through }
import ./layout { Layout }

// Tubes that lead to the same place are drawn together, a layer at a time, so that they join where
// they meet. Any others pass over one another.
pub view Tubes(plan: Plan, layout: Layout) {
  live bundles = by_destination(plan)

  for i, bundle in @bundles key i {
    <Bundle courses={bundle.map(tube => Course(tube, layout))}/>
  }
}

fn by_destination(plan: Plan) -> List<List<Tube>> {
  var bundles = Map<Place, List<Tube>>()
  for tube in plan.tubes() { bundles.get_or_insert(tube.to, []).push(tube) }
  bundles.values()
}

view Bundle(courses: [Course]) {
  lines = courses.map(course => path_through(course.points())).join("")
  elbows = courses.flat_map(course => course.bends()).map(bend => path_through(bend)).join("")

  <g class="tube">
    <path class="shadow" d={lines}/>
    <path class="rim" d={lines}/>
    <path class="glass" d={lines}/>
    <path class="shine" d={lines}/>
    for i, signpost in courses.flat_map(course => course.signposts()) key i {
      <path class="arrow" d="M-3-5 3 0-3 5" transform={signpost.transform()}/>
    }
    <path class="elbow-rim" d={elbows}/>
    <path class="elbow" d={elbows}/>
    <path class="elbow-shine" d={elbows}/>
  </g>
}

pub view Inlet(plan: Plan, layout: Layout) {
  mouth = Course(plan.inlet, layout).bearing_at(0.0)

  <g class="inlet" transform={mouth.transform()}>
    <path class="horn" d="M30-14C0-14-14-22-26-40V40C-14 22 0 14 30 14Z"/>
    <rect class="horn" x="26" y="-17" width="10" height="34" rx="3"/>
    <ellipse class="horn" cx="-26" rx="13" ry="42"/>
    <ellipse class="throat" cx="-27" rx="8" ry="35"/>
  </g>
  <text class="inlet-name" aria-hidden="true" transform={mouth.point.translation()} x="2" y="5">
    "IN"
  </text>
}
