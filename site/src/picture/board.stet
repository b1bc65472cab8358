// The whole picture of a floor.
import ../building/clerks { clerk_at }
import ../building/floors { Floor }
import ./layout { Layout }
import ./machines { MachinePicture }
import ./room { Room }
import ./tubes { Inlet, Tubes }

pub view Board(floor: Floor, number: Int, layout: Layout) {
  corner = layout.far_corner(floor.plan)

  <svg viewBox="0 0 {corner.x} {corner.y}" role="img" aria-label="The tubes of {floor.title}">
    <Tubes plan={floor.plan} layout={layout}/>
    <Inlet plan={floor.plan} layout={layout}/>
    for i, site in floor.plan.sites key i {
      <MachinePicture machine={floor.puzzle.maze.machines[i]} site={site} layout={layout}/>
    }
    for desk, order in floor.puzzle.orders key desk {
      <g transform={layout.room(floor.plan.desks[desk]).translation()}>
        <Room
          clerk={clerk_at(number, desk)}
          wanted={order.wanted}
          is_filled={false}
          mood={:waiting}
        />
      </g>
    }
  </svg>
}
