// The board in the lobby, which lists the floors and the stars that have been earned on each.
import widgets/dialog
import ./building/shift { Shift, day_shifts }
import ./counter/stars { FloorStars }
import ./game
import ./saves
import ./sheet { Sheet }

pub view Directory(on.close) {
  fn ask_to_start_over() {
    detail = "This clears every delivery, hint and star, and erases all your notes."
    if await dialog.confirm(
      "Start over?",
      detail: detail,
      accept: "Clear it all",
      is_destructive: true,
    ) {
      game.start_over()
      await on.close()
    }
  }

  night = saves.next_night()

  <Sheet title="Directory" on.close={on.close()}>
    <ul>
      <li>
        <a class="night" href={night.address()} on.click={on.close()}>
          <b>"☾"</b>
          <span>"The night shift"</span>
          <small>"Endless new mazes. Next is {night.name()}."</small>
        </a>
      </li>
      for shift in day_shifts().reversed() key shift.number() {
        <li><Listing shift={shift} on.pick={on.close()}/></li>
      }
    </ul>
    <button class="link" on.click={await ask_to_start_over()}>"Start over…"</button>
  </Sheet>
}

view Listing(shift: Shift, on.pick) {
  (floor, logbook) = (shift.floor(), saves.logbook_for(shift))

  <a href={shift.address()} aria-current={if shift == game.shift { "page" }} on.click={on.pick()}>
    <b>{shift.number()}</b>
    <span>
      {floor.title}
      if logbook.is_finished(floor.puzzle) { <small class="done">" ✓ done"</small> }
    </span>
    <FloorStars logbook={logbook} puzzle={floor.puzzle}/>
  </a>
}
