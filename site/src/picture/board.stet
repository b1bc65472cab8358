// The whole picture of a floor.
import ../game
import ../pencil
import ./canister { Canister, Letters }
import ./layout { Layout }
import ./machines { MachinePicture }
import ./notes { Notes }
import ./room { Mood, Room }
import ./trail { HintedRoute, Scorch, Trail, TrailLabels }
import ./tubes { Inlet, Tubes }

// A screen reader gets only the machines, as buttons. The rest is in description.stet.
pub view Board(layout: Layout, on.choose: Size) {
  (plan, puzzle) = (game.floor.plan, game.floor.puzzle)
  corner = layout.far_corner(plan)

  <svg
    viewBox="0 0 {corner.x} {corner.y}"
    style.--picture-height={corner.y}
    role="group"
    aria-label="The tubes of {game.floor.title}"
  >
    <Tubes plan={plan} layout={layout}/>
    <Trail layout={layout}/>
    <HintedRoute layout={layout}/>
    <Scorch layout={layout}/>
    // The notes come early, so that a flight passes over them.
    <Notes layout={layout} on.choose={on.choose(value)}/>
    if game.flight is some(flight) and flight.beat() is some(beat) {
      <Canister beat={beat} share={flight.share()} layout={layout}/>
    }
    <Inlet plan={plan} layout={layout}/>
    for i, site in plan.sites key i {
      <MachinePicture
        index={i}
        machine={puzzle.maze.machines[i]}
        site={site}
        is_busy={game.busy_machine == i}
        chosen={pencil.chosen_machine}
        layout={layout}
        on.choose={on.choose(i)}
      />
    }
    for desk, order in puzzle.orders key desk {
      <g transform={layout.room(plan.desks[desk]).translation()} aria-hidden="true">
        <Room
          clerk={game.clerk(desk)}
          wanted={order.wanted}
          is_filled={game.logbook.is_filled(puzzle, desk)}
          mood={mood_at(desk)}
        />
      </g>
    }
    <TrailLabels layout={layout}/>
    if game.flight is some(flight) and flight.beat() is some(beat) {
      <Letters floor={game.floor} beat={beat} share={flight.share()} layout={layout}/>
    }
  </svg>
}

fn mood_at(desk: Size) -> Mood {
  if game.landed_trip is some(trip) and trip.ending is :arrived(reached, _) and reached == desk {
    return if game.is_delivered { :pleased } else { :puzzled }
  }

  if game.logbook.is_filled(game.floor.puzzle, desk) { :pleased } else { :waiting }
}
