import test_tabs { css, role, wait }
import ./helpers/tabs { clock, open_bay, open_calm_bay }

with test_tabs

test "the clock waits for the first stroke, and stands still in a pause, the help or a hidden tab" {
  set_time_limit(120s)
  tab = open_bay()
  tab.resize(400, 500)
  tab.type("Rudder tempo", "150")
  tab.click("Start over")
  wait(5s)
  expect tab.texts(role(:timer)) == ["0:00.0"]
  tab.type("Rudder aim", "20")
  wait(3s)
  time = clock(tab)
  expect 29 <= time <= 31

  for (stop, go) in [("Pause", "Resume"), ("Help", "Back to the boat")] {
    tab.click(stop)
    wait(10s)
    tab.click(go)
    expect clock(tab) == time
  }

  tab.hide()
  wait(10s)
  tab.show()
  wait(1s)
  expect time + 9 <= clock(tab) <= time + 11
}

type Means = switch | tempo | aim | key | pointer

test "the clock starts however the sail or the rudder is moved" {
  set_time_limit(120s)
  tab = open_calm_bay()
  expect clock(tab) == 0
  match each(Means.switch, Means.tempo, Means.aim, Means.key, Means.pointer) {
    :switch => tab.click("Keep waggling")
    :tempo => tab.type("Sail tempo", "10")
    :aim => tab.type("Sail aim", "5")
    :key => tab.key_down("left")
    :pointer => tab.finger_down(css("#bay"), 600.0, 500.0)
  }

  wait(500ms)
  expect 4 <= clock(tab) <= 5
}
