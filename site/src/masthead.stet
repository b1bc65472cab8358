// The bar along the top, with the lift that goes between floors.
import icons { Icon }
import ./building/shift { Shift }
import ./directory { Directory }
import ./game
import ./help { Help }
import ./lookup { Lookup }
import ./page_layout
import ./sound

table Tool  | label: Str    | icon: icons.Drawing {
  directory | "Directory"   | icons.building_2
  lookup    | "Dictionary"  | icons.book_open
  help      | "How to play" | icons.circle_question_mark
}

pub view Masthead() {
  var open_tool: Tool? = none

  <header>
    <h1>"The Meddling Message Tubes"</h1>
    <nav aria-label="Floors">
      <LiftButton to={game.shift.previous()} label="Down a floor" icon={icons.chevron_down}/>
      <button
        class="indicator"
        aria-haspopup="dialog"
        data-tip="Open the directory"
        on.click={@open_tool = :directory}
      >
        <b>{game.shift.name()}</b>
        <span>" {game.floor.title}"</span>
      </button>
      <LiftButton to={game.shift.next()} label="Up a floor" icon={icons.chevron_up}/>
    </nav>
    <div class="tools">
      for tool in Tool.all {
        <button aria-haspopup="dialog" on.click={@open_tool = tool}>
          <Icon name={tool.icon}/>
          <span class.sr-only={not page_layout.has_room_for_tool_names}>{tool.label}</span>
        </button>
      }
      <button
        aria-label="Sound"
        data-tip="Sound"
        aria-pressed={not sound.is_muted}
        on.click={sound.toggle_mute()}
      >
        <Icon name={if sound.is_muted { icons.volume_x } else { icons.volume_2 }}/>
      </button>
    </div>
  </header>
  match @open_tool {
    some(:directory) => <Directory on.close={@open_tool = none}/>
    some(:lookup) => <Lookup on.close={@open_tool = none}/>
    some(:help) => <Help on.close={@open_tool = none}/>
    none => {}
  }
}

view LiftButton(to: Shift?, label: Str, icon: icons.Drawing) {
  <a class="lift" href={to?.address()} role="link" aria-label={label} aria-disabled={to is none}>
    <Icon name={icon}/>
  </a>
}
