// The bar along the top, with the lift that goes between floors.
import icons { Icon }
import ./building/shift { Shift }
import ./directory { Directory }
import ./game
import ./sound

type Sheet = directory

pub view Masthead() {
  var open_sheet: Sheet? = none

  <header>
    <h1>"The Meddling Message Tubes"</h1>
    <nav aria-label="Floors">
      <LiftButton to={game.shift.previous()} label="Down a floor" icon={icons.chevron_down}/>
      <button
        class="indicator"
        aria-haspopup="dialog"
        data-tip="Open the directory"
        on.click={@open_sheet = :directory}
      >
        <b>{game.shift.name()}</b>
        " {game.floor.title}"
      </button>
      <LiftButton to={game.shift.next()} label="Up a floor" icon={icons.chevron_up}/>
    </nav>
    <div class="tools">
      <button on.click={@open_sheet = :directory}>
        <Icon name={icons.building_2}/><span>"Directory"</span>
      </button>
      <button
        aria-label="Sound"
        data-tip="Sound"
        aria-pressed={not sound.is_muted}
        on.click={sound.toggle_mute()}
      >
        <Icon name={if sound.is_muted { icons.volume_x } else { icons.volume_2 }}/>
      </button>
    </div>
  </header>
  match @open_sheet {
    some(:directory) => <Directory on.close={@open_sheet = none}/>
    none => {}
  }
}

view LiftButton(to: Shift?, label: Str, icon: icons.Drawing) {
  <a class="lift" href={to?.address()} role="link" aria-label={label} aria-disabled={to is none}>
    <Icon name={icon}/>
  </a>
}
