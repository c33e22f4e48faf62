import ./panel { Panel }
import ./play
import ./stage { Stage }

view Page() {
  <main class="dark" on.keydown={play.press_key(event)} on.keyup={play.release_key(event)}>
    <Stage/>
    <header>
      <h1>"Rocking a Becalmed Boat"</h1>
    </header>
    <Panel part={:sail}/>
    <Panel part={:rudder}/>
    <div class="buttons">
      <button class="glass" aria-pressed={play.shows_spin} on.click={play.toggle_spin()}>
        "Show spin"
      </button>
      <button class="glass" on.click={play.toggle_pause()}>
        if play.is_paused { "Resume" } else { "Pause" }
      </button>
      <button class="glass" on.click={play.start_over()}>"Start over"</button>
    </div>
  </main>
}
