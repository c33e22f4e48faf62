import ./boat { Boat }
import ./helpers/ranges { Aim }
import ./helpers/swings { Swing, rock, still }
import ./hull { Hull }

expect way_clear(Vector(3.0, 4.0), 1.0).length() == 0.0
expect way_clear(Vector(-17.0, 1.2), 1.0).distance_to(Vector(0.0, 0.5)) < 0.001

test "a disc that's moved clear of the shore just touches it, however the shore slants" {
  waterline = List.filled_by(3600, i => shore_point(tau * F64(i) / 3600.0, 0.0))
  for degrees in -170..=170 {
    center = shore_point(F64(degrees).to_radians(), -0.8)
    moved = center + way_clear(center, 1.0)
    expect waterline.map(point => point.distance_to(moved)).min() is some(gap)
      and gap.is_near(1.0, 0.1)
  }
}

test "a boat that's sculled hard at the shore or the jetty stays afloat" {
  heading = tau * F64(each(0..8)) / 8.0
  var boat = Boat(Hull { heading })
  hulls = rock(edit boat, still, Swing { sweep: 57, tempo: 153 }, 30)
  for hull in hulls {
    expect way_clear(hull.to_world(Vector(2.1, 0.0)), 0.0).length() == 0.0
  }

  expect hulls.any(hull => hull.position.length() > 11.0)
}

test "a boat that has run its bow up to the shore can be sculled off" {
  heading = tau * F64(each(0..7)) / 7.0
  var boat = Boat(Hull { position: shore_point(heading, -2.5), heading })

  // The sailor turns away from the jetty, which would block the way.
  aim = if boat.hull.position.y > 0.0 { -40 } else { 40 }
  hulls = rock(edit boat, still, Swing { aim, sweep: 32, tempo: 76 }, 30)
  expect hulls.any(hull => way_clear(hull.position, 4.0).length() == 0.0)
}

test "a boat that's flapped backward at the shore or the jetty keeps its stern afloat" {
  set_time_limit(120s)
  angle = tau * F64(each(0..8)) / 8.0
  position = if angle == tau / 2.0 { Vector(-10.5, 0.0) } else { shore_point(angle, -4.5) }
  var boat = Boat(Hull { position, heading: angle + tau / 2.0 })
  hulls = rock(edit boat, Swing { aim: 180, sweep: 32, tempo: 115 }, still, 20)
  sterns = hulls.map(hull => hull.to_world(Vector(-2.0, 0.0)))
  for stern in sterns { expect way_clear(stern, 0.0).length() == 0.0 }
  expect sterns.any(stern => way_clear(stern, 0.6).length() > 0.0)
}

// The bow, the corners of the transom and the widest points, as they're painted.
const gunwale = [
  Vector(2.1, 0.0), Vector(-1.9, 0.56), Vector(-1.9, -0.56), Vector(0.3, 0.8), Vector(0.3, -0.8),
]

// This goes by the waterline and the planks, and not by how they fend things off.
fn is_afloat(point: Vector) -> Bool {
  is_on_jetty = point.x < jetty_end.x and (point.y - jetty_end.y).abs() < jetty_width / 2.0
  point.length() < shore_radius(point.angle()) and not is_on_jetty
}

// The boat starts just off the shore, at this bearing in degrees from the middle of the bay.
fn expect_stays_afloat(bearing: Int, heading: Int, sail: Swing, rudder: Swing) {
  position = shore_point(F64(bearing).to_radians(), -4.5)
  var boat = Boat(Hull { position, heading: F64(heading).to_radians() })
  for hull in rock(edit boat, sail, rudder, 15) {
    expect gunwale.all(point => is_afloat(hull.to_world(point)))
  }
}

test "a boat that's driven along a slanting shore while it turns stays afloat" {
  sail = Swing { aim: -77, sweep: 113, tempo: 72 }
  expect_stays_afloat(252, 213, sail, Swing { aim: -10, sweep: 50, tempo: 144 })
}

// The jetty is at 180°, and the boat can't start on top of it.
type Bearing = Int where -165 <= it <= 165
type Degrees = Int where -180 <= it <= 180
type QuickTempo = Int where 60 <= it <= 150

test "however it's worked near the shore or the jetty, the whole hull stays afloat" (
  bearing: Bearing,
  heading: Degrees,
  aims: [Aim; 2],
  tempos: [QuickTempo; 2],
) {
  set_time_limit(300s)
  sail = Swing { aim: aims[0], sweep: each(30, 90), tempo: tempos[0] }
  rudder = Swing { aim: aims[1] / 4, sweep: 50, tempo: tempos[1] }
  expect_stays_afloat(bearing, heading, sail, rudder)
}

test "a boat that's wedged in either corner by the jetty can back out" {
  side = each(1.0, -1.0)
  var boat = Boat(Hull { position: Vector(-15.5, 3.5 * side), heading: tau / 2.0 + 0.3 * side })
  _ = rock(edit boat, still, Swing { sweep: 30, tempo: 100 }, 15)
  wedged = boat.hull.position
  expect wedged.x < -18.0 and wedged.y.abs() < 4.0

  _ = rock(edit boat, Swing { aim: 180, sweep: 30, tempo: 70 }, still, 15)
  expect boat.hull.position.distance_to(wedged) > 3.0
}
