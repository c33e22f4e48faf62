test "the clock waits for the sail or the rudder to move, and then runs even if they stop" {
  moved = each(Pose { boom: 0.001 }, Pose { rudder: -0.001 })
  var logbook = Logbook(Pose {})
  logbook.enter(Pose { heading: 0.1, belly: 0.3 }, none, 50_000)
  expect not logbook.has_started and logbook.clock == 0
  for _ in 0..60 { logbook.enter(moved, none, 50_000) }
  expect logbook.tenths() == 30
}

test "each piece of news is a split, rounded down, and the clock stops at home" {
  var logbook = Logbook(Pose {})
  for (news, elapsed) in [
    (News.fetched(:duck), 9_799_999),
    (:fetched(:hat), 1),
    (:fetched(:bottle), 0),
    (:home, 32_590_000),
  ] {
    expect not logbook.is_home()
    logbook.enter(Pose { boom: 1.0 }, news, elapsed)
  }

  logbook.enter(Pose {}, none, 1_000_000)
  expect logbook.is_home() and logbook.splits == [97, 98, 98, 423] and logbook.tenths() == 423
}
