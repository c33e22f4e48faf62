// Lily pads, which ride the rudder's eddies as far as their stems let them.
import math { tau }
import random
import ./flow { Vortex, velocity_at }
import ./hull { Hull }
import ./vector { Vector, direction }

const patches = [
  Vector(4.5, 3.0), Vector(-7.0, -0.8), Vector(2.0, -9.0), Vector(15.0, -3.5), Vector(16.5, 7.0),
  Vector(6.0, 13.0), Vector(-9.0, 9.0), Vector(-15.0, -7.0), Vector(-6.0, -13.5),
]

pub data Lily { root: Vector, position: Vector, angle: F64, radius: F64, has_flower: Bool }

pub fn plant() -> List<Lily> {
  var rng = random.new(3), lilies = List<Lily>()
  for patch in patches {
    // Pads that follow a sunflower's spiral seldom overlap.
    for i in 0..rng.between(5, 9) {
      root =
        patch + direction(2.4 * F64(i) + patch.x) * (F64(i).sqrt() * (0.6 + 0.25 * rng.float()))
      radius = 0.18 + 0.2 * rng.float()
      lilies.push(Lily {
        root,
        position: root,
        angle: tau * rng.float(),
        radius,
        has_flower: i == 1,
      })
    }
  }

  lilies
}

pub fn Lily.advance(edit self, vortices: [Vortex], hull: Hull, seconds: F64) {
  current = velocity_at(@position, vortices)
  shear = velocity_at(@position + direction(@angle) * @radius, vortices) - current
  @angle += direction(@angle).cross(shear) / @radius * seconds

  from_keel = @position - hull.nearest_on_keel(@position)
  shove = direction(from_keel.angle()) * max(0.85 + @radius - from_keel.length(), 0.0)
  @position += (current + shove * 8.0 + (@root - @position) * 0.7) * seconds
}
