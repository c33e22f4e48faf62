// The part of the bay that's on the screen. North is always up.
import ./hull { Hull }
import ./vector { Vector }

// The center is a place in the bay, and the size is in CSS pixels.
pub data Camera { center: Vector = Vector {}, size: Vector = Vector(1200.0, 800.0) }

// A screen of any shape shows about the same area, so the mist and the pollen are as thick on all.
pub fn Camera.pixels_per_meter(self) -> F64 { max((@size.x * @size.y).sqrt(), 1.0) / 15.0 }

// How far the screen reaches from its center, in meters.
pub fn Camera.reach(self) -> Vector { @size / (2.0 * @pixels_per_meter()) }

pub fn Camera.to_world(self, pixel: Vector) -> Vector {
  @center + (pixel - @size / 2.0) / @pixels_per_meter()
}

pub fn Camera.to_screen(self, point: Vector) -> Vector {
  (point - @center) * @pixels_per_meter() + @size / 2.0
}

pub fn Camera.sees(self, point: Vector, margin: F64) -> Bool {
  reach = @reach()
  (point.x - @center.x).abs() < reach.x + margin and (point.y - @center.y).abs() < reach.y + margin
}

// The camera looks a little astern, where the eddies are.
pub fn focus(hull: Hull) -> Vector { hull.to_world(Vector(-0.8, 0.0)) }

// It lags behind, so that the boat is seen to surge with each stroke.
pub fn Camera.follow(edit self, hull: Hull, seconds: F64) {
  @center = @center.toward(focus(hull), 1.0 - (-1.2 * seconds).exp())
}
