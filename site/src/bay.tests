import ./boat { Boat }
import ./hull { Hull }

expect way_clear(Vector(3.0, 4.0), 1.0).length() == 0.0
expect way_clear(Vector(-17.0, 1.2), 1.0).distance_to(Vector(0.0, 0.5)) < 0.001
expect way_clear(shore_point(0.0, 0.5), 1.0).distance_to(Vector(-1.5, 0.0)) < 0.001

test "a boat that's sculled hard at the shore or the jetty stays afloat" {
  heading = tau * F64(each(0..8)) / 8.0
  var boat = Boat(Hull { heading }), furthest = 0.0
  for step in 0..3000 {
    boat.step(0.0, (0.08 * F64(step)).sin(), 0.01)
    furthest = max(furthest, boat.hull.position.length())
    expect way_clear(boat.hull.to_world(Vector(2.1, 0.0)), 0.0).length() == 0.0
  }

  expect furthest > 11.0
}
