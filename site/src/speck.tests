import math { tau }

test "a speck goes once around an eddy, and comes back to where it began" {
  eddy = Vortex { position: Vector {}, circulation: tau * tau, core: 0.0 }
  last_velocity = Vector(0.0, tau).turned(-tau / 60.0)
  var speck = Speck { position: Vector(1.0, 0.0), velocity: last_velocity }
  for _ in 0..60 { speck.drift([eddy], 1.0 / 60.0) }
  expect speck.position.distance_to(Vector(1.0, 0.0)) < 0.03
}
