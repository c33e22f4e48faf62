test "the rudder never passes its stops" (pulls: List<i8>) {
  var rudder = Spar { part: :rudder }
  for pull in pulls {
    for _ in 0..40 {
      rudder.swing_toward(F64(pull) / 40.0, 0.01)
      expect rudder.angle.abs() <= rudder_stop + 0.000001
    }
  }
}

test "the boom takes the short way across the bow" {
  var boom = Spar { part: :sail, angle: 3.0 }
  for _ in 0..200 {
    boom.swing_toward(-3.0, 0.01)
    expect boom.angle.abs() > 2.99
  }

  expect boom.angle.is_near(-3.0, 0.001)
}

expect Spar { part: :sail, angle: pi / 2.0 }.point(1.0).distance_to(Vector(1.0, 2.4)) < 0.001
expect Spar { part: :sail }.angle_toward(Vector(1.0, -5.0)).is_near(-pi / 2.0, 0.001)
expect Spar { part: :sail }.distance_to(Vector(4.0, 4.0)).is_near(5.0, 0.001)
