import test_tabs { css, open_blank_tab, wait }
import ./helpers/errand { is_home, steer_until }
import ./helpers/tabs {
  clock, has_ghost, is_stirred, ledger, open_against, open_bay, open_calm_bay, tenths_in,
}

with test_tabs

test "the page opens on a wooden boat in blue water" {
  tab = open_bay()
  bow = tab.color_at(css("#bay"), 565.0, 372.0)
  water = tab.color_at(css("#bay"), 100.0, 450.0)
  expect bow.r > bow.b + 50 and water.b > water.r
}

test "both ledgers balance while the sailor fidgets, and the bars are drawn to scale" {
  tab = open_bay()
  for _ in 0..5 {
    wait(400ms)
    tab.click("Pause")
    for part in ["sail", "rudder"] {
      [against, along, bound, total] = ledger(tab, part) else panic("there should be four figures")
      expect against <= 0 <= along and against + along + bound == 0 and total == 0
      widths = tab.bounding_boxes(css("#{part} .scales span")).map(box => box.width)
      unit = widths.sum() / F64(along - against + bound.abs())
      units = widths.map(width => (width / unit).round().to_int_clamped()).filter(n => n != 0)
      expect units == [max(-bound, 0), -against, along, max(bound, 0)].filter(n => n != 0)
    }

    tab.click("Resume")
  }

  expect is_stirred(tab, "sail") and is_stirred(tab, "rudder")
}

test "pausing holds everything, and starting over leaves a dead calm" {
  tab = open_bay()
  wait(500ms)
  tab.click("Pause")
  paused = tab.screen()
  wait(500ms)
  expect tab.screen() == paused
  tab.click("Start over")
  wait(500ms)
  expect tab.is_visible("Pause") and not tab.is_checked("Keep flapping")
  expect ledger(tab, "sail") + ledger(tab, "rudder") == List.filled(8, 0)
}

test "starting over keeps both tempos, but not the aims or the switches" {
  tab = open_bay()
  for (slider, amount) in [("Sail tempo", 80), ("Rudder tempo", 150), ("Sail aim", 45)] {
    tab.type(slider, "{amount}")
  }

  tab.click("Start over")
  expect tab.texts(css(".reading")) == ["80 a minute", "astern", "150 a minute", "astern"]
  expect not tab.is_checked("Keep flapping") and not tab.is_checked("Keep waggling")
}

test "nothing rocks by itself for someone who has asked for less motion" {
  tab = open_blank_tab()
  tab.set_reduced_motion(true)
  tab.visit("/")
  expect not tab.is_checked("Keep flapping") and not tab.is_checked("Keep waggling")
}

test "each switch rocks its own part" {
  (label, part, other) =
    each(("Keep flapping", "sail", "rudder"), ("Keep waggling", "rudder", "sail"))
  tab = open_calm_bay()
  tab.click(label)
  wait(1s)
  expect is_stirred(tab, part) and not is_stirred(tab, other)
}

test "the sliders say what they're set to, and choosing a tempo starts the rocking" {
  tab = open_calm_bay()
  tab.type("Rudder tempo", "120")
  tab.type("Sail aim", "-45")
  expect tab.texts(css(".reading")) == ["35 a minute", "45° port", "120 a minute", "astern"]
  expect tab.is_checked("Keep waggling") and not tab.is_checked("Keep flapping")
}

test "Show spin puts a white token on the sail" {
  tab = open_calm_bay()
  expect tab.color_at(css("#bay"), 460.0, 415.0).b < 240
  tab.click("Show spin")
  wait(100ms)
  expect tab.color_at(css("#bay"), 460.0, 415.0).b == 255
}

test "the chart and the errand show where the boat and the hat are" {
  tab = open_calm_bay()
  expect tab.texts(css(".errand")) == ["Fetch your hat, 8 m to starboard."]
  expect tab.texts(css(".chart figcaption")) == ["Becalmed"]
  expect tab.attribute(css(".chart circle:first-of-type"), "cx") == "7.5"
  expect tab.attribute(css(".chart circle:first-of-type"), "cy") == "-1.5"
}

test "someone who steers by the page's directions fetches everything and gets home" {
  set_time_limit(300s)
  tab = open_bay()
  tab.resize(400, 500)
  tab.type("Rudder tempo", "100")
  seen = steer_until([tab], () => is_home(tab))
  expect seen.errands == [
    ("Fetch your hat", 3),
    ("Fetch the bottle", 2),
    ("Fetch the rubber duck", 1),
    ("Head home to the jetty", 0),
  ]
  seconds = seen.time.ms() / 1000
  [time, distance, pops] = tab.texts(css("dialog dd")) else panic("there should be three figures")
  expect (tenths_in(time) / 10 - seconds).abs() <= 1

  // The course is 49 meters by straight lines, less the reach at each turn. Each of the sail's 35
  // strokes a minute pops it.
  expect 40 <= (distance.cut(' ').0.to_int() else 0) <= 60
  expect ((pops.to_int() else 0) - seconds * 35 / 60).abs() <= 2

  tab.click("Keep drifting")
  wait(1s)
  expect tab.texts(css(".errand")) == ["You're home, and the bay is yours to stir."]
  expect not is_home(tab) and clock(tab) == tenths_in(time)
  tab.click("Start over")
  expect tab.count(css(".chart circle")) == 3
}

test "the first voyage in README.md goes as it says" {
  set_time_limit(300s)
  tab = open_against(none)
  expect tab.texts(css(".errand")) == ["Fetch your hat, 8 m to starboard."]
  tab.type("Rudder aim", "15")
  wait(2s)
  tab.click("Keep waggling")
  wait(12s)
  expect tab.is_visible("15° starboard") and tab.is_visible("Fetch your hat")
  wait(3s)
  expect tab.has_text(css(".toast"), "Your hat is back on, and dripping.")
  expect tab.is_visible("Fetch the bottle")
  tab.type("Rudder tempo", "150")
  _ = steer_until([tab], () => is_home(tab), rudder_degrees: 40)
  expect tab.is_visible("New best!")
  tab.click("Sail again")
  expect has_ghost(tab)
}
