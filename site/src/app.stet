import widgets/dialog { ConfirmDialog }
import widgets/toasts
import ./boat { Boat }
import ./chart { Chart }
import ./commands { Buttons, run_shortcut }
import ./dialogs { Help, Homecoming }
import ./logbook { Logbook }
import ./notices { Notices }
import ./panel { Panel }
import ./play
import ./racing
import ./scene { Scene }
import ./scoreboard { Scoreboard }
import ./stage { Stage }
import ./title { Title }
import ./wake { Wake }

// Eddies change only in the boat's step, whose claim says how.
claim never uses Wake.shed except [Boat.step]
claim never uses Wake.move except [Boat.step]
claim never uses Wake.merge except [Boat.step]

// A fresh wake balances too, so only a new scene may swap one in.
claim never uses Wake.new except [Scene.new]

// Only frames that were really sailed are logged.
claim never uses Logbook.enter except [Scene.advance]

// The saved best changes only at a homecoming, or when the player has agreed to forget it.
claim never uses Storage.set except [racing.finish, racing.forget]
claim before racing.forget() { dialog.confirm returned true }

// There's room for just one notice above the errand, and a plain toast can't be taken down.
claim never uses toasts.show
claim never uses toasts.show_with_button except [play.announce]

view Page() {
  <main
    class="dark"
    on.keydown={
      play.press_key(event)
      run_shortcut(event)
    }
    on.keyup={play.release_key(event)}
  >
    <Stage/>
    <Title/>
    <div class="corner">
      <Chart/>
      <Scoreboard/>
    </div>
    <Panel part={:sail}/>
    <Panel part={:rudder}/>
    <Buttons/>
    if play.open_dialog == :homecoming { <Homecoming/> }
    if play.open_dialog == :help { <Help/> }
    <ConfirmDialog/>
    <Notices/>
  </main>
}
