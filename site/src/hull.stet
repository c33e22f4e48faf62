// The hull is a rigid body. Its centerboard lets it slide ahead far more easily than sideways.
import ./bay
import ./vector { Vector }

const mass = 170.0
const moment_of_inertia = 400.0

// The hull is taken to be everything within a meter of its keel, which runs this far each way.
const half_keel = 1.5

// The shore stops whatever runs into it in about the first of these times, and eases it back out in
// about the second. Both are in seconds.
const stopping_time = 0.02
const easing_time = 0.5

pub data Hull {
  position: Vector = Vector {},
  heading: F64 = 0.0,
  velocity: Vector = Vector {},
  turn_rate: F64 = 0.0,
}

// In the boat's frame, x is ahead and y is to starboard.
pub fn Hull.to_world(self, point: Vector) -> Vector { @position + point.turned(@heading) }
pub fn Hull.to_boat(self, point: Vector) -> Vector { (point - @position).turned(-@heading) }

// The speed ahead in meters a second, which is negative when the boat goes backward.
pub fn Hull.headway(self) -> F64 { @velocity.turned(-@heading).x }

pub fn Hull.nearest_on_keel(self, point: Vector) -> Vector {
  @to_world(Vector(@to_boat(point).x.clamp(-half_keel, half_keel), 0.0))
}

pub fn Hull.push(edit self, point: Vector, impulse: Vector) {
  @velocity += impulse / mass
  @turn_rate += (point - @position).cross(impulse) / moment_of_inertia
}

pub fn Hull.glide(edit self, seconds: F64) {
  @fend_off(seconds)
  own = @velocity.turned(-@heading)
  ahead = slowed(own.x, keel_drag(own.x), seconds)
  sideways = slowed(own.y, 3.0, seconds)
  @velocity = Vector(ahead, sideways).turned(@heading)
  @turn_rate = slowed(@turn_rate, 0.5, seconds)
  @position += @velocity * seconds
  @heading += @turn_rate * seconds
}

// Sand stops pushing once a point is on its way out, so that the boat doesn't bounce.
fn Hull.fend_off(edit self, seconds: F64) {
  for x in [-half_keel, 0.0, half_keel] {
    point = @to_world(Vector(x, 0.0))
    way_out = bay.way_clear(point, 1.0)
    overlap = way_out.length()
    if overlap == 0.0 { continue }

    // An end of a turning boat can be coming in while its middle is going out.
    outward = way_out / overlap
    lever = (point - @position).cross(outward)
    leaving_speed = @velocity.dot(outward) + @turn_rate * lever
    shortfall = max(overlap / easing_time - leaving_speed, 0.0)
    felt_mass = 1.0 / (1.0 / mass + lever * lever / moment_of_inertia)
    @push(point, outward * (felt_mass * shortfall * seconds / stopping_time))
  }
}

// The hull slips along more easily at a crawl, so that even a feeble stroke gets somewhere.
fn keel_drag(speed: F64) -> F64 { min(0.06 + 0.15 * speed.abs(), 0.12) }

// Drag climbs steeply with speed, as it does once a hull starts to make waves.
fn slowed(speed: F64, drag: F64, seconds: F64) -> F64 {
  speed / (1.0 + drag * (1.0 + speed.abs() + speed.powi(4)) * seconds)
}
