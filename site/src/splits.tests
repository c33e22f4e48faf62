import ./helpers/made_up_voyages { logged, sailed }

// The table's rows for a voyage with these times, against a best with those.
fn rows(times: [Int], best: [Int]) -> List<Text> {
  var race = Race()
  race.catch_up(sailed(best))
  splits_of(logged(times), race).map(split => "{split.time} {split.best} {split.gap}")
}

expect rows([6300, 26_300, 53_000, 74_000], [9700, 26_300, 51_500, 75_100]) == [
  "0:06.3 0:09.7 3.4 s ahead",
  "0:26.3 0:26.3 level",
  "0:53.0 0:51.5 1.5 s behind",
  "1:14.0 1:15.1 1.1 s ahead",
]

test "times are compared as they're shown" {
  expect rows([1, 2, 3, 42_310], [1, 2, 3, 42_390])[3] == "0:42.3 0:42.3 level"
  expect rows([1, 2, 3, 42_290], [1, 2, 3, 42_390])[3] == "0:42.2 0:42.3 0.1 s ahead"
  expect rows([1, 2, 3, 60_000], [1, 2, 3, 75_100])[3] == "1:00.0 1:15.1 15.1 s ahead"
}

test "the raced best's column is called the old best's once there's a faster one" {
  var race = Race()
  race.catch_up(sailed([1, 2, 3, 75_100]))
  race.set_off()
  expect columns_of(race).map(column => column.label) == ["Split", "You", "Best", "Gap"]
  _ = race.finish(logged([1, 2, 3, 74_000]))
  expect columns_of(race)[2].label == "Old best"
}
