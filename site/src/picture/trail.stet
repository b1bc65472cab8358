// Marks on the tubes for the player to study: where the latest canister went, and where a hint
// leads.
import ../game
import ../rules/dictionary { is_listed }
import ./course { Course, path_through }
import ./layout { Layout, machine_height }

// A hint also marks the way to its desk.
pub view HintedRoute(layout: Layout) {
  (plan, puzzle) = (game.floor.plan, game.floor.puzzle)
  desk = game.marked_desk else return
  stops = puzzle.maze.send(puzzle.orders[desk].sample).stops
  tubes = [plan.inlet] + stops.map(stop => plan.sites[stop.machine].tube_to(stop.next))

  for i, tube in tubes key i {
    <path class="hinted" d={path_through(Course(tube, layout).points())}/>
  }
}

pub view Trail(layout: Layout) {
  for i, tube in game.tubes_ridden key i {
    <path class="trail" d={path_through(Course(tube, layout).points())}/>
  }
}

// This flares out from behind the station that burst the canister, and so hides none of its sign.
pub view Scorch(layout: Layout) {
  station = game.burst_station else return

  <path
    class="scorch"
    transform={layout.point(game.floor.plan.sites[station].cell).translation()}
    d="M0-86 17-58 46-82 48-54 84-68 72-34 86-18 74 0 86 20 72 34 84 68 48 54 46 82 17 58 0 86-17 58-46 82-48 54-84 68-72 34-86 20-74 0-86-18-72-34-84-68-48-54-46-82-17-58Z"
  />
}

// Each station is labeled with what came out of it. On a loop, each pass goes under the one before.
pub view TrailLabels(layout: Layout) {
  for machine, site in game.floor.plan.sites key machine {
    if site.exits is not :onward(_) { continue }
    for pass, stop in game.stops_passed.filter(stop => stop.machine == machine) key pass {
      <g transform={layout.point(site.cell).translation()}>
        <Label text={stop.text_out} pass={pass}/>
      </g>
    }
  }
}

view Label(text: Str, pass: Size) {
  width = F64(max(text.size, 2)) * 14.0 + 22.0

  <g
    class="label"
    aria-hidden="true"
    class.torn={not is_listed(text)}
    transform="translate(0 {machine_height / 2.0 + 13.0 + F64(pass) * 32.0}) rotate(-3)"
  >
    <rect x={-width / 2.0} y="-15" width={width} height="30" rx="3"/>
    <text y="7">{text.upper_ascii()}</text>
  </g>
}
