// The panel for one part: its rhythm, and the ledger of its spin.
import ./play
import ./spar { Part }
import ./wake { Ledger }
import ./wording { aim_text, signed }

table rocking_label(part: Part) -> Str {
  :sail   => "Keep flapping"
  :rudder => "Keep waggling"
}

// In degrees. The rudder's leaves room to rock without hitting its stop.
table widest_aim(part: Part) -> Int {
  :sail   => 180
  :rudder => 40
}

pub view Panel(part: Part) {
  live rhythm = play.helm.rhythm(part)
  live ledger = play.scene.boat.foil(part).wake.ledger()

  <section
    class="glass panel"
    id={if part == :sail { "sail" } else { "rudder" }}
    aria-label={part.label}
  >
    <div class="heading">
      <h2>{part.label}</h2>
      if part == :sail { <kbd>"A"</kbd> <kbd>"D"</kbd> } else { <kbd>"←"</kbd> <kbd>"→"</kbd> }
      <label>
        <input
          type="checkbox"
          role="switch"
          checked={@rhythm.is_rocking}
          on.change={play.set_rocking(part, checked)}
        />
        {rocking_label(part)}
      </label>
    </div>
    <Slider
      name="Tempo"
      reading="{@rhythm.tempo} a minute"
      aria-label="{part.label} tempo"
      min="10"
      max="150"
      amount={@rhythm.tempo}
      on.slide={play.set_tempo(part, value)}
    />
    <Slider
      name="Aim"
      reading={aim_text(@rhythm.aim)}
      aria-label="{part.label} aim"
      min={-widest_aim(part)}
      max={widest_aim(part)}
      amount={@rhythm.aim}
      on.slide={play.set_aim(part, value)}
    />
    <SpinLedger part={part} ledger={@ledger}/>
  </section>
}

// The arrow keys move a slider that was reached by Tab. After a drag, they go back to the rudder.
view Slider(name: Str, reading: Str, amount: Int, on.slide: Int, ...input) {
  <div class="slider">
    <span>{name}</span>
    <input
      type="range"
      step="5"
      ...
      aria-valuetext={reading}
      value={amount}
      on.input={on.slide(value)}
      on.keydown={if event.key.starts_with("Arrow") { event.stop_propagation() }}
      on.pointerup={Window.focus("bay")}
    />
    <span class="reading">{reading}</span>
  </div>
}

// Counterclockwise spin stretches left of the middle and clockwise right, so the arms are equal.
view SpinLedger(part: Part, ledger: Ledger) {
  each_way = ledger.clockwise + max(ledger.bound, 0)
  percent = 50.0 / F64(each_way + 30)

  <div class="scales" aria-hidden="true">
    <span class="bound" style.width="{F64(max(-ledger.bound, 0)) * percent}%"></span>
    <span class="counterclockwise" style.width="{F64(-ledger.counterclockwise) * percent}%"></span>
    <span class="clockwise" style.width="{F64(ledger.clockwise) * percent}%"></span>
    <span class="bound" style.width="{F64(max(ledger.bound, 0)) * percent}%"></span>
  </div>
  <dl class="ledger">
    <div class="counterclockwise">
      <dt>"↺ eddies"</dt><dd>{signed(ledger.counterclockwise)}</dd>
    </div>
    <div class="clockwise"><dt>"↻ eddies"</dt><dd>{signed(ledger.clockwise)}</dd></div>
    <div class="bound"><dt>"on {part.name}"</dt><dd>{signed(ledger.bound)}</dd></div>
    <div>
      <dt>"all spin"</dt>
      <dd>{signed(ledger.counterclockwise + ledger.clockwise + ledger.bound)}</dd>
    </div>
  </dl>
}
