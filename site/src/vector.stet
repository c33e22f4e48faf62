import math { pi, tau }

// A position in meters, or a velocity. As on a canvas, y points down, so angles grow clockwise.
pub data Vector { x: F64 = 0.0, y: F64 = 0.0 }
pub Vector is vector

pub fn Vector.new(x: F64, y: F64) -> Vector { Vector { x, y } }

// The vector of length 1 at this angle.
pub fn direction(angle: F64) -> Vector { Vector(angle.cos(), angle.sin()) }

// The same direction as an angle from -pi up to pi.
pub fn wrap_angle(angle: F64) -> F64 { (angle + pi).floor_mod(tau) - pi }

pub fn Vector.dot(self, other: Vector) -> F64 { @x * other.x + @y * other.y }
pub fn Vector.cross(self, other: Vector) -> F64 { @x * other.y - @y * other.x }
pub fn Vector.length(self) -> F64 { (@x * @x + @y * @y).sqrt() }
pub fn Vector.distance_to(self, other: Vector) -> F64 { (self - other).length() }
pub fn Vector.angle(self) -> F64 { @y.atan2(@x) }
pub fn Vector.quarter_turned(self) -> Vector { Vector(-@y, @x) }

pub fn Vector.turned(self, angle: F64) -> Vector {
  self * angle.cos() + @quarter_turned() * angle.sin()
}

// The point that's this share of the way to another.
pub fn Vector.toward(self, other: Vector, share: F64) -> Vector { self + (other - self) * share }
