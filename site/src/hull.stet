// The hull is a rigid body. Its centerboard lets it slide ahead far more easily than sideways.
import ./vector { Vector }

const mass = 170.0
const moment_of_inertia = 400.0

pub data Hull {
  position: Vector = Vector {},
  heading: F64 = 0.0,
  velocity: Vector = Vector {},
  turn_rate: F64 = 0.0,
}

// In the boat's frame, x is ahead and y is to starboard.
pub fn Hull.to_world(self, point: Vector) -> Vector { @position + point.turned(@heading) }
pub fn Hull.to_boat(self, point: Vector) -> Vector { (point - @position).turned(-@heading) }

// The speed ahead in meters a second, which is negative when the boat goes backward.
pub fn Hull.headway(self) -> F64 { @velocity.turned(-@heading).x }

pub fn Hull.push(edit self, point: Vector, impulse: Vector) {
  @velocity += impulse / mass
  @turn_rate += (point - @position).cross(impulse) / moment_of_inertia
}

pub fn Hull.glide(edit self, seconds: F64) {
  own = @velocity.turned(-@heading)
  ahead = slowed(own.x, 0.12, seconds)
  sideways = slowed(own.y, 3.0, seconds)
  @velocity = Vector(ahead, sideways).turned(@heading)
  @turn_rate = slowed(@turn_rate, 0.5, seconds)
  @position += @velocity * seconds
  @heading += @turn_rate * seconds
}

// Drag climbs steeply with speed, as it does once a hull starts to make waves.
fn slowed(speed: F64, drag: F64, seconds: F64) -> F64 {
  speed / (1.0 + drag * (1.0 + speed.abs() + speed.powi(4)) * seconds)
}
