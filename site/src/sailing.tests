// Where strokes take the boat: ahead, astern or around.
import test_tabs { css, wait }
import ./boat { Boat }
import ./helpers/hands { Hand }
import ./helpers/ranges { FrameMicroseconds, FrameRate, Tempo }
import ./helpers/swings { Swing, flapping, rocked, still, waggling }
import ./helpers/tabs { on_chart, open_calm_bay }
import ./helpers/trials { Trial, even_frames, uneven_frames }
import ./hull { Hull }
import ./scene { replace_boat }
import ./spar { Part }
import ./vector { Vector }

const frame_rates = [20, 30, 60, 75, 144, 165]

type BriskTempo = Int where 35 <= it <= 400

type GentleTempo = Int where 10 <= it < 35

// In degrees to each side, from half of the switch's sweep out to the beam.
type Sweep = Int where 15 <= it <= 90

// In degrees to each side, nearly around to the bow.
type WideSweep = Int where 25 <= it <= 175

// A slow stroke that's flung wider than this paddles enough air toward the bow to lose ground.
type ModestSweep = Int where 15 <= it <= 70

// In hundredths of a second.
type Crossing = Int where 10 <= it <= 200

// The meters that the boat gains in 15 seconds.
fn gain_from_rest(hands: [(Part, Hand)], frame_rate: Int, sail_aim: Int = 0) -> F64 {
  var trial = Trial()
  trial.helm.rhythm(:sail).aim = sail_aim
  trial.sail(hands, even_frames(15, frame_rate)).meters
}

// Ahead, by a steady swing, the switches and the keys.

test "flapping the sail astern drives the boat ahead, and each stroke pops it" {
  boat = rocked(flapping, still)
  expect boat.hull.position.x > 2.0
  expect boat.cloth.pops == 8
}

test "waggling the rudder sculls the boat ahead" {
  expect rocked(still, waggling).hull.position.x > 2.0
}

test "every tempo of the sail goes ahead, and by 2 m from 35 up" {
  set_time_limit(300s)
  tempo = 5 * each(2..=30)
  meters = gain_from_rest([(:sail, :switch(tempo))], frame_rates[each(0..6)])
  expect if tempo < 35 { meters > 0.0 } else { meters >= 2.0 }
}

test "gentle flapping gains 4 m and the fastest waggling 14 m, to within a quarter" {
  set_time_limit(120s)
  (part, tempo, meters) = each((Part.sail, 35, 4.0), (Part.rudder, 150, 14.0))
  gained = gain_from_rest([(part, :switch(tempo))], frame_rates[each(0..6)])
  expect (gained / meters).is_near(1.0, 0.25)
}

test "at the fastest tempo, each of the sail's 37 strokes in 15 seconds still pops it" {
  var trial = Trial()
  _ = trial.sail([(:sail, :switch(150))], even_frames(15, frame_rates[each(0..6)]))
  expect trial.scene.boat.cloth.pops == 37
}

test "flapping fast while waggling goes ahead" {
  hands: [(Part, Hand)] = [(:sail, :switch(145)), (:rudder, :switch(60))]
  expect gain_from_rest(hands, frame_rates[each(0..6)]) >= 2.0
}

test "holding A and D in turn, quickly, goes ahead" {
  set_time_limit(120s)
  hand = Hand.keys(each(0.25, 0.3, 0.35))
  expect gain_from_rest([(:sail, hand)], frame_rates[each(0..6)]) >= 2.0
}

test "strokes of about a quarter second, which shake the cloth hardest, still gain 2 m" {
  (stroke_seconds, frame_rate) = each((0.249, 100), (0.253, 26), (0.258, 36))
  expect gain_from_rest([(:sail, :keys(stroke_seconds))], frame_rate) >= 2.0
}

test "a boat that has been backing goes ahead again when either part swings about astern" {
  set_time_limit(300s)
  (part, tempo) = (each(Part.sail, Part.rudder), each(70, 110, 150))
  frame_rate = each(20, 144)
  var trial = Trial()
  replace_boat(edit trial.scene, Boat(Hull { velocity: Vector(-each(0.3, 0.7), 0.0) }))
  expect trial.sail([(part, :switch(tempo))], even_frames(15, frame_rate)).meters >= 2.0
}

// Ahead, by any hand, and by drags and flings.

type Control = switch | keys | drag

fn Control.hand(self, tempo: Tempo, sweep: Sweep) -> Hand {
  match self {
    :switch => :switch(tempo)
    :keys => :keys(60.0 / F64(tempo))
    :drag => :drag(Swing { sweep, tempo })
  }
}

test "any even swing about astern goes ahead, by any hand and on any screen" (
  tempo: Tempo,
  sweep: Sweep,
  frame_rate: FrameRate,
) {
  set_time_limit(300s)
  (part, control) = (each(Part.sail, Part.rudder), each(Control.switch, Control.keys, Control.drag))
  meters = gain_from_rest([(part, control.hand(tempo, sweep))], frame_rate)
  expect meters > 0.0

  // A narrow drag moves too little air to gain 2 m at a gentle tempo.
  if part == :sail and tempo >= 35 and (control != :drag or sweep >= 25) { expect meters >= 2.0 }
}

// On rare runs a fling falls short, as README.md says under Limits. None of those is left out here.
test "from 35 strokes a minute up, a drag of 25° or more gains 2 m, whether it's eased or flung" (
  tempo: BriskTempo,
  sweep: WideSweep,
  crossing: Crossing,
  frame_rate: FrameRate,
) {
  set_time_limit(300s)
  hand = each(Hand.drag(Swing { sweep, tempo }), Hand.fling(tempo, -sweep, F64(crossing) / 100.0))
  expect gain_from_rest([(:sail, hand)], frame_rate) >= 2.0
}

test "the weakest such drag, 25° at a steady speed and 35 strokes a minute, gains 2 m" {
  hand = Hand.fling(35, each(25, -25), 2.0)
  expect gain_from_rest([(:sail, hand)], [20, 27, 60, 128, 165][each(0..5)]) >= 2.0
}

test "flinging the sail 100° to each side at 50 a minute, and holding it there, gains 2 m" {
  expect gain_from_rest([(:sail, :fling(50, 100, 0.1))], frame_rates[each(0..6)]) >= 2.0
}

test "below 35 strokes a minute, a fling of up to 70° goes ahead" (
  tempo: GentleTempo,
  sweep: ModestSweep,
  crossing: Crossing,
  frame_rate: FrameRate,
) {
  set_time_limit(300s)
  hand = Hand.fling(tempo, sweep, F64(crossing) / 100.0)
  expect gain_from_rest([(each(Part.sail, Part.rudder), hand)], frame_rate) > 0.0
}

test "a wide fling of the rudder goes ahead too" {
  hand = Hand.fling(each(10, 35, 150), each(100, 175), 0.1)
  expect gain_from_rest([(:rudder, hand)], each(20, 144)) > 0.0
}

// Ahead, however the frames fall.

test "a faster screen takes the boat about as far" {
  usual = rocked(flapping, waggling).hull.position.length()
  faster = rocked(flapping, waggling, steps_a_second: 240).hull.position.length()
  expect (faster / usual).is_near(1.0, 0.15)
}

// The sail's switch is on, and the frames take these times in turn, and then 40 ms.
fn expect_steady_gain(frames: [FrameMicroseconds], tempo: Int) {
  var trial = Trial()
  outcome = trial.sail([(:sail, :switch(tempo))], uneven_frames(15, frames[..] + [40_000]))
  for speed in outcome.speeds { expect speed < 3.0 }
  expect outcome.meters >= 2.0
}

test "a stuttering screen still takes the boat 2 m ahead, and doesn't fling it" (
  frames: [FrameMicroseconds; 5],
  tempo: BriskTempo,
) {
  set_time_limit(300s)
  expect_steady_gain(frames, tempo)
}

test "a very short frame after a long one, which once flung the boat, leaves it steady" {
  expect_steady_gain([[0, 1, 100, 1000][each(0..4)]], each(35, 150))
}

// Astern and around.

test "flapping the sail over the bow drives the boat backward" {
  expect rocked(Swing { ..flapping, aim: 180 }, still).hull.position.x < -1.0
}

test "flapping over the bow goes astern, gently or fast" {
  set_time_limit(120s)
  hand = Hand.switch(each(35, 70, 150))
  expect gain_from_rest([(:sail, hand)], frame_rates[each(0..6)], sail_aim: 180) <= -2.0
}

test "waggling the rudder on one side turns the bow to that side" {
  side = each(1, -1)
  expect rocked(still, Swing { ..waggling, aim: 40 * side }).hull.heading * F64(side) > 0.8
}

// On the page itself.

test "tapping either pair of keys in turn drives the boat ahead" with test_tabs {
  keys = each(["a", "d"], ["left", "right"])
  tab = open_calm_bay()
  for stroke in 0..8 {
    tab.key_down(keys[stroke % 2])
    wait(600ms)
    tab.key_up(keys[stroke % 2])
  }

  expect tab.has_text(css(".chart"), "knots ahead") and on_chart(tab, ".boat").east > 1.0
}

test "flapping fast goes ahead, as the help says" with test_tabs {
  set_time_limit(480s)
  tab = open_calm_bay()
  tab.resize(400, 500)
  tab.set_frame_rate(60)
  tab.type("Sail tempo", each("150", "130"))
  wait(15s)
  expect tab.has_text(css(".chart"), "knots ahead") and on_chart(tab, ".boat").east > 2.0
}

test "flapping over the bow goes backward, as the help says" with test_tabs {
  set_time_limit(120s)
  tab = open_calm_bay()
  tab.type("Sail aim", "180")
  tab.type("Sail tempo", "70")
  wait(10s)
  expect tab.has_text(css(".chart"), "knots astern") and on_chart(tab, ".boat").east < -0.5
}
