import widgets/dialog { Dialog }
import ./play
import ./wording { clock_text }

pub view Homecoming() {
  <Dialog aria-label="Home" on.close={play.close_dialog()}>
    <h2>"Home, without a breath of wind"</h2>
    <dl class="stats">
      <div><dt>"Time"</dt><dd>{clock_text(play.scene.voyage.seconds)}</dd></div>
      <div><dt>"Distance"</dt><dd>"{play.scene.voyage.meters.to_fixed(0)} m"</dd></div>
      <div><dt>"Sail pops"</dt><dd>{play.scene.boat.cloth.pops}</dd></div>
    </dl>
    <div class="row">
      <button class="primary" on.click={play.close_dialog()}>"Keep drifting"</button>
      <button on.click={play.start_over()}>"Sail again"</button>
    </div>
  </Dialog>
}
