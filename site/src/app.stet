import widgets/tooltips
import ./counter/orders { Orders }
import ./counter/sender { Sender }
import ./counter/slip { Slip }
import ./game
import ./picture/board { Board }
import ./picture/layout { Layout }

var layout = layout_for_window()

fn layout_for_window() -> Layout {
  if Window.matches_media("(max-width: 760px) and (orientation: portrait)") { :tall } else { :wide }
}

task follow_window {
  loop {
    await Window.wait_for(["resize"])
    @layout = layout_for_window()
  }
}

view Page() {
  <div class="office light">
    <header class="masthead"><h1>"The Meddling Message Tubes"</h1></header>
    <main>
      <div class="stage">
        <p class="remark">{game.floor.remark}</p>
        <div class="board"><Board layout={@layout}/></div>
      </div>
      <div class="counter"><Orders/><Sender/><Slip/></div>
    </main>
    <tooltips.Tooltips/>
  </div>
}
