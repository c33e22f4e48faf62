test "a pad is pushed aside by the hull, and comes back once that has gone" {
  root = Vector(0.5, 0.2)
  var lily = Lily { root, position: root, angle: 0.0, radius: 0.3, has_flower: false }
  for _ in 0..40 { lily.advance([], Hull {}, 0.05) }
  expect lily.position.y > 1.0
  for _ in 0..200 { lily.advance([], Hull { position: Vector(9.0, 0.0) }, 0.05) }
  expect lily.position.distance_to(root) < 0.01
}
