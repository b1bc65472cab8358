// The board in the lobby, which lists the floors and the stars that have been earned on each.
import ./building/shift { Shift, day_shifts }
import ./counter/stars { Stars }
import ./game
import ./progress
import ./rules/logbook { most_stars }
import ./sheet { Sheet }

pub view Directory(on.close) {
  night = progress.first_untried_night()

  <Sheet title="Directory" on.close={on.close()}>
    <ul>
      <li>
        <a class="night" href={night.address()} on.click={on.close()}>
          <b>"☾"</b>
          <span>"The night shift"</span>
          <small>"Endless new mazes. Next is {night.name()}."</small>
        </a>
      </li>
      for shift in day_shifts().reversed() key shift.number() {
        <li><Listing shift={shift} on.pick={on.close()}/></li>
      }
    </ul>
  </Sheet>
}

view Listing(shift: Shift, on.pick) {
  (floor, logbook) = (shift.floor(), progress.logbook_for(shift))

  <a href={shift.address()} aria-current={if shift == game.shift { "page" }} on.click={on.pick()}>
    <b>{shift.number()}</b>
    <span>
      {floor.title}
      if logbook.first_open_desk(floor.puzzle) is none { <small class="done">" ✓ done"</small> }
    </span>
    <Stars lit={logbook.total_stars(floor.puzzle)} out_of={floor.puzzle.orders.size * most_stars}/>
  </a>
}
