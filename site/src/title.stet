// The page's title, and the errand under it.
import ./play
import ./wording { bearing_text, errand_text }

pub view Title() {
  <header>
    <h1>"Rocking a Becalmed Boat"</h1>
    <p class="hint">"There's no wind, so make your own. Drag the sail or the rudder to and fro."</p>
    <Errand/>
  </header>
}

view Errand() {
  <p class="errand">
    <strong role="status">{errand_text(play.scene.voyage)}</strong>
    if not play.scene.voyage.is_home {
      ", {bearing_text(play.scene.boat.hull.to_boat(play.scene.voyage.goal()))}."
    }
  </p>
}
