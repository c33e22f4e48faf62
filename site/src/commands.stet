// The row of buttons, and the keys that do the same.
import widgets/shortcuts { Command, Listener }
import ./play

pub type Action = show_spin | show_ghost | pause | help

pub const commands = [
  Command { id: Action.show_spin, label: "Show spin as numbers", keys: "n" },
  Command { id: Action.show_ghost, label: "Show ghost", keys: "g" },
  Command { id: Action.pause, label: "Pause or resume", keys: "p" },
  Command { id: Action.help, label: "Open this help", keys: "?" },
]

var listener = Listener()

pub fn run_shortcut(event: KeyEvent) {
  if event.repeat { return }
  chosen = @listener.press(event, commands) else return
  match chosen {
    :show_spin => play.toggle_spin()
    :show_ghost => play.toggle_ghost()
    :pause => play.toggle_pause()
    :help => play.show_dialog(:help)
  }
}

// They wrap in pairs, so that none is left on a row by itself.
pub view Buttons() {
  <div class="buttons">
    <div class="pair">
      <button class="glass" aria-pressed={play.shows_spin} on.click={play.toggle_spin()}>
        "Show spin"
      </button>
      <button class="glass" class.lit={play.is_paused} on.click={play.toggle_pause()}>
        if play.is_paused { "Resume" } else { "Pause" }
      </button>
    </div>
    <div class="pair">
      <button class="glass" on.click={play.start_over()}>"Start over"</button>
      <button class="glass" on.click={play.show_dialog(:help)}>"Help"</button>
    </div>
  </div>
}
