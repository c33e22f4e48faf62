// The shape of the bay, and how its shore and its jetty fend things off.
import math { tau }
import ./vector { Vector, direction }

// The jetty runs due east from the western shore to this point.
pub const jetty_end = Vector(-15.0, 0.0)
pub const jetty_width = 1.4

// The nearest point of the line down its middle.
pub fn nearest_on_jetty(point: Vector) -> Vector { Vector(min(point.x, jetty_end.x), jetty_end.y) }

// How far the waterline is from the middle of the bay, in meters.
fn shore_radius(angle: F64) -> F64 {
  19.0 + 2.6 * (2.0 * angle + 1.0).sin() + 1.1 * (5.0 * angle).sin() + 0.3 * (13.0 * angle).sin()
}

pub fn shore_point(angle: F64, inland: F64) -> Vector {
  direction(angle) * (shore_radius(angle) + inland)
}

pub fn contour(inland: F64) -> List<Vector> {
  List.filled_by(240, i => shore_point(tau * F64(i) / 240.0, inland))
}

// The way straight out from the waterline. That's up to 38° off the way to the middle of the bay.
fn seaward(angle: F64) -> Vector {
  along = shore_point(angle + 0.01, 0.0) - shore_point(angle - 0.01, 0.0)
  along.quarter_turned() / along.length()
}

// How a floating disc would have to move to be clear of the shore and the jetty.
pub fn way_clear(center: Vector, radius: F64) -> Vector {
  angle = center.angle()
  from_shore = seaward(angle)
  aground = max(radius - (center - shore_point(angle, 0.0)).dot(from_shore), 0.0)
  from_jetty = center - nearest_on_jetty(center)
  against_jetty = max(radius + jetty_width / 2.0 - from_jetty.length(), 0.0)
  direction(from_jetty.angle()) * against_jetty + from_shore * aground
}
