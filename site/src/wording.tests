import ./helpers/made_up_voyages { logged, sailed }

expect [3, 0, -12].map(signed) == ["+3", "0", "−12"]
expect [0, 25, -25, -180].map(aim_text) == ["astern", "25° starboard", "25° port", "over the bow"]
expect [1.0, -0.5, 0.02].map(speed_text) == ["1.9 knots ahead", "1.0 knots astern", "Becalmed"]
expect [0, 423, 599, 1250].map(clock_text) == ["0:00.0", "0:42.3", "0:59.9", "2:05.0"]
expect [5999, 6000].map(clock_text) == ["9:59.9", "10:00.0"]
expect bearing_text(Vector(3.0, 4.0)) == "5 m to starboard"
expect bearing_text(Vector(-3.0, -4.0)) == "5 m to port"
expect bearing_text(Vector(9.0, -1.0)) == "9 m ahead"
expect bearing_text(Vector(-9.0, 1.0)) == "9 m astern"
expect [34, 0, -15, 1].map(gap_text) == ["3.4 s ahead", "level", "1.5 s behind", "0.1 s ahead"]
expect notice_text(:duck, none) == "The duck was becalmed too."
expect notice_text(:duck, -1200) == "The duck was becalmed too.\n120.0 s behind"

test "the homecoming says what became of the voyage, and of the best" {
  var race = Race()
  expect verdict_words(:too_long, race) == :plain("A voyage of ten minutes or more doesn't count.")
  race.catch_up(sailed([1, 2, 3, 75_100]))
  race.set_off()
  expect verdict_words(:no_faster, race) == :plain("The best is still 1:15.1.")
  race.catch_up(sailed([1, 2, 3, 50_000]))
  expect verdict_words(:no_faster, race) == :plain("The best is now 0:50.0, sailed in another tab.")
  race.catch_up(none)
  expect verdict_words(:no_faster, race) == :plain("The best has been forgotten.")
}

test "a new best is cheered, with a warning until it's saved" {
  var race = Race()
  verdict = race.finish(logged([1, 2, 3, 75_100]))
  expect verdict_words(verdict, race)
    == :cheer("New best!", "It's not saved, so it lasts only until this page closes.")
  race.note_saved()
  expect verdict_words(verdict, race) == :cheer("New best!", none)
}
