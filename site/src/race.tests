import ./helpers/made_up_voyages { logged, sailed }

fn home_at(milliseconds: Int) -> List<Int> { [1000, 2000, 3000, milliseconds] }

fn racing(milliseconds: Int) -> Race {
  var race = Race()
  race.catch_up(sailed(home_at(milliseconds)))
  race.set_off()
  race
}

fn times(race: Race) -> (Int?, Int?) { (race.best?.time(), race.rival()?.time()) }

test "the first voyage home is the best, unless it took ten minutes" {
  var race = Race()
  race.set_off()
  expect race.finish(logged(home_at(600_000))) == :too_long and race.best is none
  expect race.finish(logged(home_at(599_900))) == :new_best and times(race) == (5999, none)
  race.line_up()
  expect times(race) == (5999, 5999)
}

test "against 42.39 seconds, 42.31 leaves the old ghost, and 42.29 is a new best" {
  var race = racing(42_390)
  expect race.finish(logged(home_at(42_310))) == :no_faster
  expect race.best == sailed(home_at(42_390))
  expect race.finish(logged(home_at(42_290))) == :new_best
  expect race.best == sailed(home_at(42_290))
}

test "a voyage goes on racing the best that stood at its start, but has to beat another tab's" {
  var race = racing(75_100)
  race.catch_up(sailed(home_at(50_000)))
  race.set_off()
  expect race.finish(logged(home_at(60_000))) == :no_faster and times(race) == (500, 751)
  race.line_up()
  expect times(race) == (500, 500)
}

test "a best that couldn't be saved stands until storage has one that's as fast" {
  var race = racing(75_100)
  _ = race.finish(logged(home_at(60_000)))
  for stored in [none, some(sailed(home_at(60_100)))] {
    race.catch_up(stored)
    expect times(race) == (600, 751) and race.is_unsaved
  }

  race.catch_up(sailed(home_at(59_900)))
  expect times(race) == (599, 751) and not race.is_unsaved
}

test "a saved best that has left storage was forgotten, so it isn't raced any more" {
  stored = each(none, some(sailed(home_at(80_000))))
  var race = racing(75_100)
  race.catch_up(stored)
  expect race.best == stored and race.rival() is none
}

test "the ghost waits at the start, keeps to the player's clock, and goes once the player is home" {
  race = racing(75_100)
  expect race.ghost(logged([]))?.position.x == 0.0
  expect race.ghost(logged([5000]))?.position.x == 5.0
  expect race.ghost(logged([80_000]))?.position.x == 75.1
  expect race.ghost(logged(home_at(60_000))) is none
  expect Race().ghost(logged([5000])) is none
}
