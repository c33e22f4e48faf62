// The ways that a player can work the sail or the rudder, through the helm.
import math { pi }
import ../helm { Helm }
import ../scene { Scene }
import ../spar { Part, Spar }
import ./swings { Swing }

// A stroke goes from one side to the other. A drag eases in and out. A fling crosses at a steady
// speed, and waits out the rest of its stroke.
pub type Hand =
  | switch(tempo: Int)
  | keys(stroke_seconds: F64)
  | drag(Swing)
  | fling(tempo: Int, degrees: Int, crossing_seconds: F64)

pub fn held_at(degrees: Int) -> Hand { :drag(Swing { aim: degrees }) }

pub fn Hand.work(self, part: Part, edit helm: Helm, scene: Scene, time: F64) {
  match self {
    :switch(tempo) => {
      helm.rhythm(part).tempo = tempo
      helm.rhythm(part).is_rocking = true
    }
    :keys(stroke_seconds) => {
      codes = if part == :sail { ["KeyA", "KeyD"] } else { ["ArrowLeft", "ArrowRight"] }
      helm.release_all()
      _ = helm.press_key(codes[(time / stroke_seconds).floor().to_int_clamped() % 2])
    }
    :drag(swing) => point_at(edit helm, scene, part, swing.degrees(time))
    :fling(tempo, degrees, crossing_seconds) => {
      stroke_seconds = 60.0 / F64(tempo)
      zigzag = (pi * time / stroke_seconds).sin().asin() * 2.0 / pi
      haste = max(stroke_seconds / crossing_seconds, 1.0)
      point_at(edit helm, scene, part, F64(degrees) * (zigzag * haste).clamp(-1.0, 1.0))
    }
  }
}

fn point_at(edit helm: Helm, scene: Scene, part: Part, degrees: F64) {
  spar = Spar { part, angle: degrees.to_radians() }
  pixel = scene.camera.to_screen(scene.boat.hull.to_world(spar.point(0.8)))
  if not helm.is_gripped(part) { helm.grip(Int(part), pixel, scene.boat, scene.camera) }
  helm.drag(Int(part), pixel)
}
