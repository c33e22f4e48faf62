// Two eddies of 2 square meters a second, a meter apart, after half a second.
fn drifted_pair(second_spin: Int) -> (Vector, Vector) {
  var wake = Wake(:water)
  wake.shed(25, Vector(0.0, 0.5), 0.01)
  wake.shed(second_spin, Vector(0.0, -0.5), 0.01)
  for _ in 0..50 {
    vortices = vortices_of(wake)
    carry(edit wake, vortices, 0.01)
  }

  (wake.eddies[0].position, wake.eddies[1].position)
}

test "positive spin is clockwise on the screen" {
  vortex = Vortex { position: Vector {}, circulation: tau, core: 0.0 }
  expect velocity_at(Vector(2.0, 0.0), [vortex]) == Vector(0.0, 0.5)
}

test "opposite eddies travel side by side, at the textbook speed" {
  (a, b) = drifted_pair(-25)
  expect a.distance_to(Vector(1.0 / tau, 0.5)) < 0.003
  expect b.distance_to(Vector(1.0 / tau, -0.5)) < 0.003
}

test "like eddies circle each other" {
  (a, b) = drifted_pair(25)
  expect a.distance_to(Vector(0.0, 0.5).turned(2.0 / tau)) < 0.003
  expect (a + b).length() < 0.000001
}
