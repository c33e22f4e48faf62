// The two things that the sailor can swing.
import math { pi }
import ./vector { Vector, direction, wrap_angle }

// A pivot is in meters ahead of the middle of the boat, and a top speed is in radians a second.
pub table Part | label: Str | pivot: F64 | length: F64 | top_speed: F64 {
  sail         | "Sail"     | 1.0        | 2.4         | 2.6
  rudder       | "Rudder"   | -1.95      | 1.15        | 3.8
}

// The rudder meets the transom here. The mast has no stays, so the boom can go right around.
pub const rudder_stop = pi * 73.8 / 180.0

// The angle is 0 when the spar points astern, and grows as its tip swings to starboard.
pub data Spar { part: Part, angle: F64 = 0.0, speed: F64 = 0.0 }

// Pulls the spar toward an angle as an arm would, so that it never jumps.
pub fn Spar.swing_toward(edit self, target: F64, seconds: F64) {
  gap = match @part {
    :sail => wrap_angle(target - @angle)
    :rudder => target.clamp(-rudder_stop, rudder_stop) - @angle
  }

  wanted_speed = (7.0 * gap).clamp(-@part.top_speed, @part.top_speed)
  @speed += (wanted_speed - @speed) * min(28.0 * seconds, 1.0)
  @angle = wrap_angle(@angle + @speed * seconds)
}

// These points are in the boat's frame, where x is ahead and y is to starboard.
pub fn Spar.pivot(self) -> Vector { Vector(@part.pivot, 0.0) }
pub fn Spar.along(self) -> Vector { direction(pi - @angle) }
pub fn Spar.point(self, share: F64) -> Vector { @pivot() + @along() * (share * @part.length) }

pub fn Spar.angle_toward(self, point: Vector) -> F64 { wrap_angle(pi - (point - @pivot()).angle()) }

pub fn Spar.distance_to(self, point: Vector) -> F64 {
  share = (point - @pivot()).dot(@along()) / @part.length
  point.distance_to(@point(share.clamp(0.0, 1.0)))
}
