import router
import widgets/tooltips
import ./building/floors { floors }
import ./picture/board { Board }
import ./picture/layout { Layout }

live number = (router.query("floor")?.to_int() else 1).clamp(1, floors.size)
var layout = layout_for_window()

fn layout_for_window() -> Layout {
  if Window.matches_media("(max-width: 760px) and (orientation: portrait)") { :tall } else { :wide }
}

task follow_window {
  loop {
    await Window.wait_for(["resize"])
    @layout = layout_for_window()
  }
}

view Page() {
  <div class="office light">
    <header class="masthead"><h1>"The Meddling Message Tubes"</h1></header>
    <main>
      <div class="stage">
        <Board floor={floors[@number - 1]} number={@number} layout={@layout}/>
      </div>
    </main>
    <tooltips.Tooltips/>
  </div>
}
