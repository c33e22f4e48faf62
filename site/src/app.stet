import ./play
import ./stage { Stage }

view Page() {
  <main class="dark" on.keydown={play.press_key(event)} on.keyup={play.release_key(event)}>
    <Stage/>
    <header>
      <h1>"Rocking a Becalmed Boat"</h1>
    </header>
  </main>
}
