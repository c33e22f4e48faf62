// The ghost on the bay and the chart.
import json
import test_tabs { BrowserTab, TestColor, css, wait }
import ./helm { Helm }
import ./logbook { Logbook }
import ./passage { Passage }
import ./helpers/made_up_voyages { usual_best }
import ./pose { Pose }
import ./scene { Scene }
import ./spar { Part, Spar }
import ./helpers/tabs { clock, has_ghost, ledger, on_chart, open_against }
import ./helpers/trials { new_scene }
import ./vector { Vector }

with test_tabs

// A best whose ghost lies still in this pose.
fn moored(pose: Pose) -> Text {
  var logbook = Logbook(pose)
  logbook.enter(Pose { ..pose, boom: pose.boom + 0.001 }, none, 60_000_000)
  while not logbook.is_home() { logbook.enter(pose, :home, 0) }
  json.encode(Passage.of(logbook) else panic("it should count"))
}

test "a new browser has no ghost, and nothing to show one with" {
  tab = open_against(none)
  expect not has_ghost(tab) and not tab.is_visible("Show ghost") and tab.count(css(".best")) == 0
}

test "Show ghost is on at first, and works by a click, a touch and G" {
  tab = open_against(usual_best())
  expect has_ghost(tab) and tab.attribute("Show ghost", "aria-pressed") == "true"
  tab.click("Show ghost")
  expect not has_ghost(tab) and tab.attribute("Show ghost", "aria-pressed") == "false"
  tab.tap("Show ghost")
  expect has_ghost(tab)
  tab.press("g")
  expect not has_ghost(tab) and tab.is_visible("best 1:15.1")
  tab.reload()
  expect has_ghost(tab)
}

// That ghost goes a meter a second, so its place tells its time.
fn expect_on_time(tab: BrowserTab) {
  lead = on_chart(tab, ".ghost-boat").east - F64(clock(tab)) / 10.0
  expect -0.01 <= lead <= 0.11
}

test "the ghost keeps to the clock through a pause, a spell out of sight, and slow frames" {
  set_time_limit(120s)
  tab = open_against(usual_best())
  tab.set_frame_rate(30)
  wait(1s)
  expect on_chart(tab, ".ghost-boat").east == 0.0
  tab.click("Keep waggling")
  for key in ["p", "g"] {
    wait(1s)
    expect_on_time(tab)
    tab.press(key)
    wait(1s)
    tab.press(key)
    expect_on_time(tab)
  }

  tab.set_frame_rate(5)
  wait(2s)
  expect_on_time(tab)
  expect 34 <= clock(tab) <= 36
}

fn brightness(color: TestColor) -> Int { color.r + color.g + color.b }

// How much brighter the ghost makes each of these points of its own, in a new bay.
fn glow_at(pose: Pose, points: [Vector]) -> List<Int> {
  tab = open_against(moored(pose))
  tab.click("Pause")
  tab.resize(900, 900)
  camera = new_scene().camera
  pixels = points.map(point => camera.to_screen(pose.position + point.turned(pose.heading)))
  wait(100ms)
  shown = pixels.map(pixel => brightness(tab.color_at(css("#bay"), pixel.x, pixel.y)))
  tab.press("g")
  wait(100ms)
  hidden = pixels.map(pixel => brightness(tab.color_at(css("#bay"), pixel.x, pixel.y)))
  List.filled_by(points.size, i => shown[i] - hidden[i])
}

test "on the bay, the ghost's hull is see-through, and its boom and rudder are where they were" {
  pose = Pose { position: Vector(1.0, 4.0), heading: 0.4, boom: 2.0, rudder: -0.8 }
  tips = [(Part.sail, 2.0), (:rudder, -0.8), (:sail, -2.0), (:rudder, 0.8)].map(
    ((part, angle)) => Spar { part, angle }.point(0.9)
  )
  [boom, rudder, mirrored_boom, mirrored_rudder, hull] =
    glow_at(pose, tips + [Vector(-1.0, 0.0)]) else panic("there should be five")
  expect boom > 200 and rudder > 200 and mirrored_boom == 0 and mirrored_rudder == 0
  expect 50 < hull < 200
}

test "the ghost is drawn under the player's boat" {
  pose = Pose { heading: 1.0 }
  [under, beside] = glow_at(pose, [Vector {}, Vector(1.5, 0.2)]) else panic("there should be two")
  expect under == 0 and beside > 50
}

test "the same strokes do the same with no ghost, one that's sailed through, and one that's hidden" {
  set_time_limit(120s)
  (has_best, is_hidden) = each((false, false), (true, false), (true, true))
  in_the_way = moored(Pose { position: Vector(1.5, -1.0), heading: 1.0 })
  tab = open_against(if has_best { in_the_way } else { none })
  if is_hidden { tab.press("g") }
  expect has_ghost(tab) == (has_best and not is_hidden)
  for label in ["Start over", "Keep flapping", "Keep waggling"] { tab.click(label) }
  wait(6s)
  tab.click("Pause")

  // A scene knows nothing of any ghost.
  var scene = Scene(Vector(400.0, 500.0)), helm = Helm(true)
  for _ in 0..120 { _ = scene.advance(edit helm, 0.05) }
  shown = on_chart(tab, ".boat")
  expect Vector(shown.east, shown.south).distance_to(scene.boat.hull.position) < 0.01
  expect shown.east > 1.5 and clock(tab) == 60
  for (part, foil) in [("sail", scene.boat.air), ("rudder", scene.boat.water)] {
    sums = foil.wake.ledger()
    expect ledger(tab, part) == [sums.counterclockwise, sums.clockwise, sums.bound, 0]
  }

  for i, one in scene.voyage.adrift {
    circle = css(".chart circle:nth-of-type({i + 1})")
    expect tab.attribute(circle, "cx")?.to_float() == one.position.x.round_to(1)
    expect tab.attribute(circle, "cy")?.to_float() == one.position.y.round_to(1)
  }
}
