// The line above the tubes, which introduces a floor and later congratulates the player on it.
import ./building/shift { Shift }
import ./counter/stars { FloorStars }
import ./focus
import ./game

const confetti_count = 40

pub view Notice() {
  <div class="notice" class.is-news={game.has_just_finished}>
    if game.is_finished {
      <p class="finished">
        <b>
          if game.shift.next() == :night(1) {
            "Every order on the top floor is filled!"
          } else {
            "Every order is filled!"
          }
        </b>
        <FloorStars logbook={game.logbook} puzzle={game.floor.puzzle}/>
        if game.shift.next() is some(next) {
          <a class="button brass" href={next.address()} autofocus={focus.goes_to_next_floor_link}>
            {invitation(next)}
          </a>
        }
      </p>
    } else {
      <p class="remark">{game.floor.remark}</p>
    }
  </div>
  if game.has_just_finished { <Confetti/> }
}

fn invitation(next: Shift) -> Text {
  match next {
    :day(number) => "Up to floor {number}"
    :night(1) => "Start the night shift"
    :night(number) => "On to night {number}"
  }
}

view Confetti() {
  <div class="confetti" aria-hidden="true">
    for piece in 0..confetti_count {
      <i style.left="{piece * 37 % 100}%" style.animation-delay="{piece * 173 % 1200}ms"></i>
    }
  </div>
}
