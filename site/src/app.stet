import widgets/toasts { ToastList }
import ./chart { Chart }
import ./dialogs { Homecoming }
import ./panel { Panel }
import ./play
import ./stage { Stage }
import ./wording { bearing_text, errand_text }

view Page() {
  <main class="dark" on.keydown={play.press_key(event)} on.keyup={play.release_key(event)}>
    <Stage/>
    <header>
      <h1>"Rocking a Becalmed Boat"</h1>
      <Errand/>
    </header>
    <Chart/>
    <Panel part={:sail}/>
    <Panel part={:rudder}/>
    <div class="buttons">
      <button class="glass" aria-pressed={play.shows_spin} on.click={play.toggle_spin()}>
        "Show spin"
      </button>
      <button class="glass" on.click={play.toggle_pause()}>
        if play.is_paused { "Resume" } else { "Pause" }
      </button>
      <button class="glass" on.click={play.start_over()}>"Start over"</button>
    </div>
    if play.open_dialog == :homecoming { <Homecoming/> }
    <ToastList/>
  </main>
}

view Errand() {
  <p class="errand">
    <strong role="status">{errand_text(play.scene.voyage)}</strong>
    if not play.scene.voyage.is_home {
      ", {bearing_text(play.scene.boat.hull.to_boat(play.scene.voyage.goal()))}."
    }
  </p>
}
