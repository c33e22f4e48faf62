import ./helpers/swings { flapping, rocked, still, waggling }

test "there's no wind, so a boat that's left alone stays put" {
  boat = rocked(still, still)
  expect boat.hull.position.length() < 0.001
  expect boat.air.wake.eddies.is_empty() and boat.water.wake.eddies.is_empty()
}

test "no thrashing tears the sail or flings the boat" (pulls: [(i8, i8, u8); 8]) {
  set_time_limit(120s)
  var boat = Boat(Hull {})
  for (sail, rudder, length) in pulls {
    for _ in 0..=length / 4 {
      boat.step(F64(sail) / 40.0, F64(rudder) / 40.0, longest_step)
      expect boat.hull.velocity.length() < 3.0 and boat.cloth.offset(0.5).abs() < 1.0
    }
  }
}

test "the bay goes calm again once the sailor stops" {
  var boat = rocked(flapping, waggling)
  for _ in 0..9000 { boat.step(0.0, 0.0, longest_step) }
  expect boat.hull.velocity.length() < 0.02
  expect boat.air.wake.ledger().clockwise < 10 and boat.water.wake.ledger().clockwise < 10
}

test "pulls that once shook the boat apart leave it steady" {
  var boat = Boat(Hull {})
  for (angle, steps) in [(-0.9, 44), (2.3, 1), (0.0, 20), (0.1, 100)] {
    for _ in 0..steps {
      boat.step(angle, 0.0, longest_step)
      expect boat.hull.velocity.length() < 1.5
    }
  }
}
