// Presses on the middle of the sail for a second, and then lets it hang for five.
fn press(edit cloth: Cloth, force: F64) {
  for _ in 0..100 { cloth.advance([Load { share: 0.5, force }], 0.01) }
  for _ in 0..500 { cloth.advance([], 0.01) }
}

test "a faint puff leaves the sail on the same side" {
  var cloth = Cloth()
  press(edit cloth, -0.5)
  expect cloth.pops == 0 and cloth.offset(0.5) > 0.2
}

test "a firm puff pops the sail inside out, where it stays until it's pushed back" {
  var cloth = Cloth()
  press(edit cloth, -20.0)
  expect cloth.pops == 1 and cloth.offset(0.5) < -0.2
  press(edit cloth, -20.0)
  expect cloth.pops == 1
  press(edit cloth, 20.0)
  expect cloth.pops == 2 and cloth.offset(0.5) > 0.2
  expect cloth.offset(0.0).abs() + cloth.offset(1.0).abs() < 0.000001
}
