// A steady swing, and a bare boat that's rocked by two of them, with no helm or scene.
import math { pi }
import ../boat { Boat }
import ../hull { Hull }

// It goes as far as its sweep to each side of its aim, both in degrees. The tempo is in strokes a
// minute, where there and back is two strokes.
pub data Swing { aim: Int = 0, sweep: Int = 0, tempo: Int = 0 }

pub const still = Swing {}

pub fn Swing.degrees(self, time: F64) -> F64 {
  F64(@aim) + F64(@sweep) * (pi * time * F64(@tempo) / 60.0).sin()
}

// Gives the hull as it lay after each step.
pub fn rock(
  edit boat: Boat,
  sail: Swing,
  rudder: Swing,
  seconds: Int,
  steps_a_second: Int = 100,
) -> List<Hull> {
  var hulls = List<Hull>()
  step_seconds = 1.0 / F64(steps_a_second)
  for step in 0..seconds * steps_a_second {
    time = F64(step) * step_seconds
    boat.step(sail.degrees(time).to_radians(), rudder.degrees(time).to_radians(), step_seconds)
    hulls.push(boat.hull)
  }

  hulls
}

pub const flapping = Swing { sweep: 30, tempo: 48 }
pub const waggling = Swing { sweep: 30, tempo: 84 }

// The boat starts at the origin, facing along x, and is rocked for ten seconds.
pub fn rocked(sail: Swing, rudder: Swing, steps_a_second: Int = 100) -> Boat {
  var boat = Boat(Hull {})
  _ = rock(edit boat, sail, rudder, 10, steps_a_second: steps_a_second)
  boat
}
