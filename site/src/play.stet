// The page's state, and everything that the player can do to it.
import widgets/toasts
import ./helm { Helm }
import ./pose { Pose }
import ./racing
import ./scene { Scene }
import ./spar { Part }
import ./vector { Vector }
import ./wording { notice_text }

// A hidden tab gets no frames, so a longer gap than this many seconds counts as this many.
const longest_frame = 0.05

pub var scene = Scene(Vector(1200.0, 800.0))

// The sailor is already fidgeting when the page opens, unless the player has asked for less motion.
pub var helm = Helm(not Window.matches_media("(prefers-reduced-motion: reduce)"))

pub type Dialog = homecoming | help

pub var open_dialog: Dialog? = none
pub var is_paused = false
pub var shows_spin = false
pub var shows_ghost = true
var hovered_pixel: Vector? = none

pub live ghost: Pose? = if @shows_ghost { racing.race.ghost(@scene.logbook) } else { none }

pub fn advance(seconds: F64) {
  if @is_paused or @open_dialog is not none { return }
  had_started = @scene.logbook.has_started
  news = @scene.advance(edit @helm, min(seconds, longest_frame))
  if @scene.logbook.has_started and not had_started { racing.set_off() }
  match (news else return) {
    :fetched(thing) => {
      gap = racing.race.gap(@scene.logbook, @scene.logbook.splits.size - 1)
      announce(notice_text(thing, gap))
    }
    :home => {
      announce.stop()
      racing.finish(@scene.logbook)
      show_dialog(:homecoming)
    }
  }
}

// Only a toast with a button goes when its caller is stopped. So the notice has a blank one, which
// notices.css hides.
pub action announce(text: Str) {
  restart if running

  _ = await toasts.show_with_button(text, "", kind: :success, duration: 5s)
}

pub fn show_dialog(dialog: Dialog) {
  @open_dialog = dialog
  @helm.release_all()
}

pub fn close_dialog() { @open_dialog = none }

pub fn start_over() {
  announce.stop()
  @scene = Scene(@scene.camera.size)
  @helm = @helm.at_rest()
  racing.line_up()
  @is_paused = false
  close_dialog()
}

pub fn toggle_pause() { @is_paused = not @is_paused }
pub fn toggle_spin() { @shows_spin = not @shows_spin }
pub fn toggle_ghost() { @shows_ghost = not @shows_ghost }

pub fn set_rocking(part: Part, is_rocking: Bool) { @helm.rhythm(part).is_rocking = is_rocking }
pub fn set_aim(part: Part, degrees: Int) { @helm.rhythm(part).aim = degrees }

pub fn set_tempo(part: Part, tempo: Int) {
  @helm.rhythm(part).tempo = tempo
  set_rocking(part, true)
}

pub fn resize(size: Vector) { @scene.camera.size = size }

pub fn grip(event: PointerEvent) {
  if event.button != 0 { return }
  @helm.grip(event.id, Vector(event.x, event.y), @scene.boat, @scene.camera)
}

pub fn move_pointer(event: PointerEvent) {
  @helm.drag(event.id, Vector(event.x, event.y))
  @hovered_pixel = if event.touch { none } else { Vector(event.x, event.y) }
}

pub fn release(event: PointerEvent) { @helm.release(event.id) }

pub fn stop_hovering() { @hovered_pixel = none }

// The parts that are held, or else the one that a press would take.
pub fn lit_parts() -> List<Part> {
  held = Part.all.filter(part => @helm.is_gripped(part))
  if not held.is_empty() { return held }
  pixel = @hovered_pixel else return []
  nearest = @helm.part_to_grip(@scene.camera.to_world(pixel), @scene.boat) else return []
  [nearest]
}

pub fn press_key(event: KeyEvent) {
  // A Mac doesn't report keys that are let go while Command is down.
  if event.meta { @helm.release_all() }
  if event.ctrl or event.alt or event.meta { return }
  if @helm.press_key(event.code) { event.prevent_default() }
}

pub fn release_key(event: KeyEvent) { @helm.release_key(event.code) }

// A key that's let go in another window is never reported.
task let_go_on_leaving {
  loop {
    await Window.wait_for(["blur"])
    @helm.release_all()
  }
}
