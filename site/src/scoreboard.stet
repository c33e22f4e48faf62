// The race's corner of the page, under the chart.
import ./play
import ./wording { clock_text }

// A screen reader doesn't announce a timer's changes.
pub view Scoreboard() {
  <p class="glass clock">
    <span role="timer" aria-label="Clock">{clock_text(play.scene.logbook.tenths())}</span>
  </p>
}
