import ./helpers/swings { Swing, flapping, rocked, still, waggling }

test "there's no wind, so a boat that's left alone stays put" {
  boat = rocked(still, still)
  expect boat.hull.position.length() < 0.001
  expect boat.air.wake.eddies.is_empty() and boat.water.wake.eddies.is_empty()
}

test "flapping the sail astern drives the boat ahead, and each stroke pops it" {
  boat = rocked(flapping, still)
  expect boat.hull.position.x > 2.0
  expect boat.cloth.pops == 8
}

test "flapping the sail over the bow drives the boat backward" {
  expect rocked(Swing { ..flapping, aim: 180 }, still).hull.position.x < -1.0
}

test "waggling the rudder sculls the boat ahead" {
  expect rocked(still, waggling).hull.position.x > 2.0
}

test "waggling the rudder on one side turns the bow to that side" {
  side = each(1, -1)
  expect rocked(still, Swing { ..waggling, aim: 40 * side }).hull.heading * F64(side) > 0.8
}

test "a faster screen takes the boat about as far" {
  usual = rocked(flapping, waggling).hull.position.length()
  faster = rocked(flapping, waggling, steps_a_second: 240).hull.position.length()
  expect (faster / usual).is_near(1.0, 0.15)
}

test "no thrashing tears the sail or flings the boat" (pulls: [(i8, i8, u8); 8]) {
  set_time_limit(120s)
  var boat = Boat(Hull {})
  for (sail, rudder, length) in pulls {
    for _ in 0..=length / 4 {
      boat.step(F64(sail) / 40.0, F64(rudder) / 40.0, longest_step)
      expect boat.hull.velocity.length() < 3.0 and boat.cloth.offset(0.5).abs() < 1.0
    }
  }
}

test "the bay goes calm again once the sailor stops" {
  var boat = rocked(flapping, waggling)
  for _ in 0..9000 { boat.step(0.0, 0.0, longest_step) }
  expect boat.hull.velocity.length() < 0.02
  expect boat.air.wake.ledger().clockwise < 10 and boat.water.wake.ledger().clockwise < 10
}

test "pulls that once shook the boat apart leave it steady" {
  var boat = Boat(Hull {})
  for (angle, steps) in [(-0.9, 44), (2.3, 1), (0.0, 20), (0.1, 100)] {
    for _ in 0..steps {
      boat.step(angle, 0.0, longest_step)
      expect boat.hull.velocity.length() < 1.5
    }
  }
}
