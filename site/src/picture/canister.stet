// The canister in flight, with its word held up above it.
import ../building/floors { Floor }
import ../flight { Beat }
import ../wording { capital }
import ./course { Course, path_through }
import ./layout { Layout, Point, blend }
import ./tiles { Tile, at_rest, changing, eased, scattering }

// The letters ride this far above the canister, which clears the top of a machine.
const hover = 68.0
const half_longest_word = 102.0
const half_word_height = 22.0

// This is drawn behind the machines, so that it vanishes into one and comes out the other side.
pub view Canister(beat: Beat, share: F64, layout: Layout) {
  :ride(tube, _) = beat else return
  course = Course(tube, layout)

  <path
    class="wake"
    d={path_through(course.points())}
    pathLength="1"
    stroke-dasharray="{eased(share)} 1"
  />
  <g class="canister" transform={course.bearing_at(eased(share)).transform()}>
    <path class="gust" d="M-36-6H-62M-36 0H-78M-36 6H-56"/>
    <rect class="cap" x="-31" y="-14" width="62" height="28" rx="13"/>
    <rect class="sleeve" x="-18" y="-14" width="36" height="28"/>
    <path class="glint" d="M-20-7H20"/>
  </g>
}

pub view Letters(floor: Floor, beat: Beat, share: F64, layout: Layout) {
  point = match beat {
    :ride(tube, _) => Course(tube, layout).bearing_at(eased(share)).point
    :question(stop) | :change(stop) | :burst(stop) =>
      layout.point(floor.plan.sites[stop.machine].cell)
  }

  // The word is nudged in from the sides of the picture, and down from its top.
  nudge =
    point.x.clamp(half_longest_word, layout.far_corner(floor.plan).x - half_longest_word) - point.x
  lift = min(hover, point.y - half_word_height)

  <g transform={point.translation()} aria-hidden="true">
    if beat is :burst(_) { <Blast share={share}/> }
    <g class="letters" transform="translate({nudge} {-lift})">
      for i, tile in tiles_for(floor, beat, share) key i {
        <g
          class="tile"
          class.meddled={tile.is_meddled_with}
          transform={tile.transform()}
          opacity={tile.opacity}
        >
          <rect x="-15" y="-18" width="30" height="36" rx="4"/>
          <text y="9">{capital(tile.letter)}</text>
        </g>
      }
    </g>
  </g>
}

fn tiles_for(floor: Floor, beat: Beat, share: F64) -> List<Tile> {
  match beat {
    :ride(_, word) => at_rest(word)
    :burst(stop) => scattering(stop.text_out, share)
    :question(stop) | :change(stop) => match floor.puzzle.maze.machines[stop.machine] {
      // The letters hold still at each end of the beat, so that they can be read.
      :station(change, _) => changing(change, stop.word_in, eased((share - 0.1) / 0.65))
      :junction(_, _, _) => at_rest(stop.word_in)
    }
  }
}

view Blast(share: F64) {
  reach = blend(30.0, 150.0, share.sqrt())

  <g class="blast" opacity={1.0 - share * share}>
    <path
      class="flash"
      transform="scale({reach / 110.0})"
      d="M0-70 16-34 54-56 42-16 84-6 46 16 66 52 22 40 6 76-14 40-54 60-44 18-84 2-42-16-58-54-18-36Z"
    />
    <text class="pop" y="11">"POP!"</text>
    for scrap in 0..12 {
      <rect
        class="scrap"
        transform="rotate({scrap * 30 + 8}) translate({reach * (0.8 + F64(scrap % 3) * 0.2)}) rotate({share * 400.0})"
        width="12"
        height="7"
      />
    }
  </g>
}
