import widgets/dialog { AlertDialog, Dialog }
import widgets/shortcuts
import ./commands
import ./play
import ./racing
import ./splits { Splits }
import ./wording { clock_text, verdict_words }

// It opens while the player may still be flapping, so a press outside it mustn't close it.
pub view Homecoming() {
  <AlertDialog class="homecoming" aria-label="Home" on.close={play.close_dialog()}>
    <h2>"Home, without a breath of wind"</h2>
    <dl class="stats">
      <div><dt>"Time"</dt><dd>{clock_text(play.scene.logbook.tenths())}</dd></div>
      <div><dt>"Distance"</dt><dd>"{play.scene.voyage.meters.to_fixed(0)} m"</dd></div>
      <div><dt>"Sail pops"</dt><dd>{play.scene.boat.cloth.pops}</dd></div>
    </dl>
    if racing.verdict is some(verdict) {
      <p class="verdict">
        match verdict_words(verdict, racing.race) {
          :cheer(words, warning) => {
            <strong>{words}</strong>
            if warning is some(text) { " {text}" }
          }
          :plain(words) => "{words}"
        }
      </p>
    }
    <Splits logbook={play.scene.logbook} race={racing.race}/>
    <div class="row">
      <button class="primary" autofocus on.click={play.close_dialog()}>"Keep drifting"</button>
      <button on.click={play.start_over()}>"Sail again"</button>
    </div>
  </AlertDialog>
}

pub view Help() {
  <Dialog aria-label="How to sail" on.close={play.close_dialog()}>
    <h2 tabindex="-1" autofocus>"How to sail with no wind"</h2>
    <p>
      "Drag near the sail or the rudder to swing it, or use a finger for each. On a keyboard, "
      <kbd>"A"</kbd> " and " <kbd>"D"</kbd> " swing the sail, and "
      <kbd>"←"</kbd> " and " <kbd>"→"</kbd> " the rudder."
    </p>
    <ul>
      <li><strong>"Forward: "</strong>"swing either one from side to side."</li>
      <li><strong>"Around: "</strong>"waggle the rudder on the side that you want to turn to."</li>
      <li><strong>"Backward: "</strong>"lead the sail out over the bow, and flap it there."</li>
    </ul>
    <p>
      "Each switch keeps up a rhythm for you, at its tempo and about its aim, until you take hold. "
      "Facing the bow, port is left and starboard is right."
    </p>
    <p>
      "Mist traces the sail's eddies, and pollen the rudder's. Every eddy leaves the opposite spin "
      "around the surface that shed it, so each panel's figures add up to 0. "
      <em>"Show spin"</em> " marks the eddies, solid in the air and hollow in the water. "
      "A second ring marks a pile of overlapping eddies, and its number is the sum of their spins."
    </p>
    <p>
      "The clock starts with your first stroke, and stops at home. Your fastest voyage under ten "
      "minutes is kept in this browser, and its pale ghost sails it again for you to race."
    </p>
    <shortcuts.Sheet commands={commands.commands}/>
    <div class="row">
      <button id="back" class="primary" on.click={play.close_dialog()}>"Back to the boat"</button>
      <button disabled={racing.race.best is none} on.click={ask_to_forget()}>"Forget best"</button>
    </div>
  </Dialog>
}

action ask_to_forget() {
  skip if running

  detail = "Its times and its ghost will be gone for good."
  if await dialog.confirm(
    "Forget your best?",
    detail: detail,
    accept: "Forget it",
    is_destructive: true,
  ) {
    racing.forget()

    // The button that had the focus is now disabled.
    Window.focus("back")
  }
}
