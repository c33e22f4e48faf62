// The race's corner of the page, under the chart.
import ./play
import ./racing
import ./wording { clock_text }

// A screen reader doesn't announce a timer's changes.
pub view Scoreboard() {
  <p class="glass clock">
    <span role="timer" aria-label="Clock">{clock_text(play.scene.logbook.tenths())}</span>
    if racing.race.best?.time() is some(time) {
      <span class="best">"best {clock_text(time)}"</span>
    }
  </p>
  if racing.race.best is not none {
    <button class="glass" aria-pressed={play.shows_ghost} on.click={play.toggle_ghost()}>
      "Show ghost"
    </button>
  }
}
