import ./boat { Boat }
import ./hull { Hull }

expect way_clear(Vector(3.0, 4.0), 1.0).length() == 0.0
expect way_clear(Vector(-17.0, 1.2), 1.0).distance_to(Vector(0.0, 0.5)) < 0.001

test "a disc that's moved clear of the shore just touches it, however the shore slants" {
  waterline = List.filled_by(3600, i => shore_point(tau * F64(i) / 3600.0, 0.0))
  for degrees in -170..=170 {
    center = shore_point(F64(degrees).to_radians(), -0.8)
    moved = center + way_clear(center, 1.0)
    expect waterline.map(point => point.distance_to(moved)).min() is some(gap)
      and gap.is_near(1.0, 0.1)
  }
}

test "a boat that's sculled hard at the shore or the jetty stays afloat" {
  heading = tau * F64(each(0..8)) / 8.0
  var boat = Boat(Hull { heading }), furthest = 0.0
  for step in 0..3000 {
    boat.step(0.0, (0.08 * F64(step)).sin(), 0.01)
    furthest = max(furthest, boat.hull.position.length())
    expect way_clear(boat.hull.to_world(Vector(2.1, 0.0)), 0.0).length() == 0.0
  }

  expect furthest > 11.0
}

test "a boat that has run its bow up to the shore can be sculled off" {
  heading = tau * F64(each(0..7)) / 7.0
  var boat = Boat(Hull { position: shore_point(heading, -2.5), heading }), is_clear = false

  // The sailor turns away from the jetty, which would block the way.
  aim = if boat.hull.position.y > 0.0 { -0.7 } else { 0.7 }
  for step in 0..3000 {
    boat.step(0.0, aim + 0.55 * (0.04 * F64(step)).sin(), 0.01)
    if way_clear(boat.hull.position, 4.0).length() == 0.0 { is_clear = true }
  }

  expect is_clear
}

test "a boat that's flapped backward at the shore or the jetty keeps its stern afloat" {
  set_time_limit(120s)
  angle = tau * F64(each(0..8)) / 8.0
  position = if angle == tau / 2.0 { Vector(-10.5, 0.0) } else { shore_point(angle, -4.5) }
  var boat = Boat(Hull { position, heading: angle + tau / 2.0 }), has_touched = false
  for step in 0..2000 {
    boat.step(tau / 2.0 + 0.55 * (0.06 * F64(step)).sin(), 0.0, 0.01)
    stern = boat.hull.to_world(Vector(-2.0, 0.0))
    expect way_clear(stern, 0.0).length() == 0.0
    if way_clear(stern, 0.6).length() > 0.0 { has_touched = true }
  }

  expect has_touched
}

// The bow, the corners of the transom and the widest points, as they're painted.
const gunwale = [
  Vector(2.1, 0.0), Vector(-1.9, 0.56), Vector(-1.9, -0.56), Vector(0.3, 0.8), Vector(0.3, -0.8),
]

// This goes by the waterline and the planks, and not by how they fend things off.
fn is_afloat(point: Vector) -> Bool {
  is_on_jetty = point.x < jetty_end.x and (point.y - jetty_end.y).abs() < jetty_width / 2.0
  point.length() < shore_radius(point.angle()) and not is_on_jetty
}

// The aim and the sweep are in degrees, and the tempo is in strokes a minute.
data Swing { aim: Int, sweep: Int, tempo: Int }

fn Swing.angle(self, seconds: F64) -> F64 {
  (F64(@aim) + F64(@sweep) * (tau * seconds * F64(@tempo) / 120.0).sin()).to_radians()
}

// The boat starts just off the shore, at this bearing in degrees from the middle of the bay.
fn expect_stays_afloat(bearing: Int, heading: Int, sail: Swing, rudder: Swing) {
  position = shore_point(F64(bearing).to_radians(), -4.5)
  var boat = Boat(Hull { position, heading: F64(heading).to_radians() })
  for step in 0..1500 {
    seconds = 0.01 * F64(step)
    boat.step(sail.angle(seconds), rudder.angle(seconds), 0.01)
    expect gunwale.all(point => is_afloat(boat.hull.to_world(point)))
  }
}

test "a boat that's driven along a slanting shore while it turns stays afloat" {
  sail = Swing { aim: -77, sweep: 113, tempo: 72 }
  expect_stays_afloat(252, 213, sail, Swing { aim: -10, sweep: 50, tempo: 144 })
}

// The jetty is at 180°, and the boat can't start on top of it.
type Bearing = Int where -165 <= it <= 165
type Degrees = Int where -180 <= it <= 180
type Tempo = Int where 60 <= it <= 150

test "however it's worked near the shore or the jetty, the whole hull stays afloat" (
  bearing: Bearing,
  heading: Degrees,
  aims: [Degrees; 2],
  tempos: [Tempo; 2],
) {
  set_time_limit(300s)
  sail = Swing { aim: aims[0], sweep: each(30, 90), tempo: tempos[0] }
  rudder = Swing { aim: aims[1] / 4, sweep: 50, tempo: tempos[1] }
  expect_stays_afloat(bearing, heading, sail, rudder)
}

test "a boat that's wedged in either corner by the jetty can back out" {
  side = each(1.0, -1.0)
  var boat = Boat(Hull { position: Vector(-15.5, 3.5 * side), heading: tau / 2.0 + 0.3 * side })
  sculling = Swing { aim: 0, sweep: 30, tempo: 100 }
  for step in 0..1500 { boat.step(0.0, sculling.angle(0.01 * F64(step)), 0.01) }
  wedged = boat.hull.position
  expect wedged.x < -18.0 and wedged.y.abs() < 4.0

  backing = Swing { aim: 180, sweep: 30, tempo: 70 }
  for step in 0..1500 { boat.step(backing.angle(0.01 * F64(step)), 0.0, 0.01) }
  expect boat.hull.position.distance_to(wedged) > 3.0
}
