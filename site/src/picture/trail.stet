// Marks on the tubes for the player to study: where the latest canister went, and where a hint
// leads.
import ../game
import ../rules/dictionary { is_listed }
import ./course { Course, path_through }
import ./layout { Layout, machine_height }

// A hint also marks the way to its desk.
pub view HintedRoute(layout: Layout) {
  (plan, puzzle) = (game.floor.plan, game.floor.puzzle)
  desk = game.marked_desk else return
  stops = puzzle.maze.send(puzzle.orders[desk].sample).stops
  tubes = [plan.inlet] + stops.map(stop => plan.sites[stop.machine].tube_to(stop.next))

  for i, tube in tubes key i {
    <path class="hinted" d={path_through(Course(tube, layout).points())}/>
  }
}

pub view Trail(layout: Layout) {
  for i, tube in game.tubes_ridden key i {
    <path class="trail" d={path_through(Course(tube, layout).points())}/>
  }
}

// Each station is labeled with what came out of it. On a loop, each pass goes under the one before.
pub view TrailLabels(layout: Layout) {
  for machine, site in game.floor.plan.sites key machine {
    if site.exits is not :onward(_) { continue }
    for pass, stop in game.stops_passed.filter(stop => stop.machine == machine) key pass {
      <g transform={layout.point(site.cell).translation()}><Label text={stop.text_out} pass={pass}/></g>
    }
  }
}

view Label(text: Str, pass: Size) {
  width = F64(max(text.size, 2)) * 14.0 + 22.0

  <g
    class="label"
    class.torn={not is_listed(text)}
    transform="translate(0 {machine_height / 2.0 + 13.0 + F64(pass) * 32.0}) rotate(-3)"
  >
    <rect x={-width / 2.0} y="-15" width={width} height="30" rx="3"/>
    <text y="7">{text.upper_ascii()}</text>
  </g>
}
