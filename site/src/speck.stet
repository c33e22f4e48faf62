// A weightless speck of mist or pollen, which shows the flow and has no effect on it.
import random { Rng }
import ./camera { Camera }
import ./flow { Vortex, velocity_at }
import ./vector { Vector }

pub data Speck { position: Vector, velocity: Vector = Vector {} }

// Going by its last two velocities keeps a speck circling an eddy, where one would spiral it out.
pub fn Speck.drift(edit self, vortices: [Vortex], seconds: F64) {
  velocity = velocity_at(@position, vortices)
  @position.x += (1.5 * velocity.x - 0.5 * @velocity.x) * seconds
  @position.y += (1.5 * velocity.y - 0.5 * @velocity.y) * seconds
  @velocity = velocity
}

pub fn somewhere_in_view(edit rng: Rng, camera: Camera, margin: F64) -> Vector {
  reach = camera.reach() + Vector(margin, margin)
  camera.center + Vector(reach.x * (2.0 * rng.float() - 1.0), reach.y * (2.0 * rng.float() - 1.0))
}
