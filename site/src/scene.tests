import math { tau }
import ./flow { Vortex }
import ./helpers/hands { Hand, held_at }
import ./helpers/ranges { Aim, FrameMicroseconds, FrameRate, Tempo }
import ./helpers/swings { Swing }
import ./helpers/trials { Frame, Trial, even_frames, new_scene, uneven_frames }
import ./spar { Part }
import ./speck { Speck }
import ./vector { wrap_angle }

// Trials need these two, and only this file may reach what's private in a scene. They leave out the
// mist and the pollen, which take most of a frame's time.
pub fn move_only_boat(edit scene: Scene, edit helm: Helm, seconds: F64) {
  scene.move_boat(edit helm, seconds)
}

pub fn replace_boat(edit scene: Scene, take boat: Boat) { scene.boat = boat }

fn after(seconds: Int, take helm: Helm) -> Scene {
  var scene = new_scene()
  for _ in 0..seconds * 20 { _ = scene.advance(edit helm, 0.05) }
  scene
}

test "a speck goes once around an eddy, and comes back to where it began" {
  eddy = Vortex { position: Vector {}, circulation: tau * tau, core: 0.0 }
  last_velocity = Vector(0.0, tau).turned(-tau / 60.0)
  var speck = Speck { position: Vector(1.0, 0.0), velocity: last_velocity }
  for _ in 0..60 { speck.drift([eddy], 1.0 / 60.0) }
  expect speck.position.distance_to(Vector(1.0, 0.0)) < 0.03
}

test "mist moves with the air, and pollen with the water" {
  is_sail = each(true, false)
  var helm = Helm(false), scene = new_scene()
  _ = helm.press_key(if is_sail { "KeyA" } else { "ArrowLeft" })
  for _ in 0..5 { _ = scene.advance(edit helm, 0.05) }
  pollen_speed = scene.pollen.grains.map(grain => grain.speck.velocity.length()).max() else 0.0
  mist_speed = scene.mist.wisps
      .flat_map(wisp => wisp.specks.map(speck => speck.velocity.length()))
      .max()
    else 0.0
  expect if is_sail { mist_speed > 3.0 * pollen_speed } else { pollen_speed > 3.0 * mist_speed }
}

test "the mist doesn't pile up, and the pollen keeps up with the boat" {
  set_time_limit(120s)
  scene = after(30, Helm(true))
  expect 1000 < scene.mist.wisps.sum(wisp => wisp.specks.size) < 8000
  expect scene.pollen.grains.count(grain => scene.camera.sees(grain.speck.position, 0.0)) > 2000
}

// The meters that the boat gains in 15 seconds.
fn gain_from_rest(hands: [(Part, Hand)], frame_rate: Int, sail_aim: Int = 0) -> F64 {
  var trial = Trial()
  trial.helm.rhythm(:sail).aim = sail_aim
  trial.sail(hands, even_frames(15, frame_rate)).meters
}

const frame_rates = [20, 30, 60, 75, 144, 165]

test "every tempo of the sail goes ahead, and by 2 m from 35 up" {
  set_time_limit(300s)
  tempo = 5 * each(2..=30)
  meters = gain_from_rest([(:sail, :switch(tempo))], frame_rates[each(0..6)])
  expect if tempo < 35 { meters > 0.0 } else { meters >= 2.0 }
}

test "holding A and D in turn, quickly, goes ahead" {
  set_time_limit(120s)
  hand = Hand.keys(each(0.25, 0.3, 0.35))
  expect gain_from_rest([(:sail, hand)], frame_rates[each(0..6)]) >= 2.0
}

test "strokes of about a quarter second, which shake the cloth hardest, still gain 2 m" {
  (stroke_seconds, frame_rate) = each((0.249, 100), (0.253, 26), (0.258, 36))
  expect gain_from_rest([(:sail, :keys(stroke_seconds))], frame_rate) >= 2.0
}

test "flapping fast while waggling goes ahead" {
  hands: [(Part, Hand)] = [(:sail, :switch(145)), (:rudder, :switch(60))]
  expect gain_from_rest(hands, frame_rates[each(0..6)]) >= 2.0
}

test "flapping over the bow goes astern, gently or fast" {
  set_time_limit(120s)
  hand = Hand.switch(each(35, 70, 150))
  expect gain_from_rest([(:sail, hand)], frame_rates[each(0..6)], sail_aim: 180) <= -2.0
}

test "gentle flapping gains 4 m and the fastest waggling 14 m, to within a quarter" {
  set_time_limit(120s)
  (part, tempo, meters) = each((Part.sail, 35, 4.0), (Part.rudder, 150, 14.0))
  gained = gain_from_rest([(part, :switch(tempo))], frame_rates[each(0..6)])
  expect (gained / meters).is_near(1.0, 0.25)
}

test "at the fastest tempo, each of the sail's 37 strokes in 15 seconds still pops it" {
  var trial = Trial()
  _ = trial.sail([(:sail, :switch(150))], even_frames(15, frame_rates[each(0..6)]))
  expect trial.scene.boat.cloth.pops == 37
}

test "flinging the sail 100° to each side at 50 a minute, and holding it there, gains 2 m" {
  expect gain_from_rest([(:sail, :fling(50, 100, 0.1))], frame_rates[each(0..6)]) >= 2.0
}

// The boom's angles in degrees, as a pointer leaves the first of these and goes by way of the rest.
fn boom_after(path: [Int]) -> List<F64> {
  var trial = Trial(), angles = List<F64>()
  for leg, degrees in path {
    // The boom has time to catch up with the first and the last.
    is_end = leg == 0 or leg == path.size - 1
    frames = if is_end { even_frames(4, 20) } else { [Frame { time: 0.0, seconds: 0.05 }] }
    outcome = trial.sail([(:sail, held_at(degrees))], frames)
    if leg > 0 { angles.extend(outcome.boom_angles) }
  }

  angles.map(angle => angle.to_degrees())
}

test "the boom goes around the mast the way that the pointer went, even if that's the long way" {
  (side, degrees) = (each(1, -1), each(60, 100, 150))
  is_by_bow = each(false, true)
  angles = boom_after([side * degrees, if is_by_bow { 180 } else { 0 }, -side * degrees])
  expect angles.any(angle => angle.abs() > 170.0) == is_by_bow
  expect angles.any(angle => angle.abs() < 10.0) != is_by_bow
  expect angles[angles.size - 1].is_near(F64(-side * degrees), 3.0)
}

test "a pointer that's whirled around the mast doesn't leave the boom spinning" {
  side = each(1, -1)
  angles = boom_after(List.filled_by(42, i => side * 90 * i))
  expect angles[angles.size - 20..].all(angle => angle.is_near(F64(side * 90), 3.0))
}

// In degrees to each side, from half of the switch's sweep out to the beam.
type Sweep = Int where 15 <= it <= 90

type Control = switch | keys | drag

fn Control.hand(self, tempo: Tempo, sweep: Sweep) -> Hand {
  match self {
    :switch => :switch(tempo)
    :keys => :keys(60.0 / F64(tempo))
    :drag => :drag(Swing { sweep, tempo })
  }
}

test "any even swing about astern goes ahead, by any hand and on any screen" (
  tempo: Tempo,
  sweep: Sweep,
  frame_rate: FrameRate,
) {
  set_time_limit(300s)
  (part, control) = (each(Part.sail, Part.rudder), each(Control.switch, Control.keys, Control.drag))
  meters = gain_from_rest([(part, control.hand(tempo, sweep))], frame_rate)
  expect meters > 0.0

  // A narrow drag moves too little air to gain 2 m at a gentle tempo.
  if part == :sail and tempo >= 35 and (control != :drag or sweep >= 25) { expect meters >= 2.0 }
}

type BriskTempo = Int where 35 <= it <= 400

// In degrees to each side, nearly around to the bow.
type WideSweep = Int where 25 <= it <= 175

// In hundredths of a second.
type Crossing = Int where 10 <= it <= 200

// On rare runs a fling falls short, as README.md says under Limits. None of those is left out here.
test "from 35 strokes a minute up, a drag of 25° or more gains 2 m, whether it's eased or flung" (
  tempo: BriskTempo,
  sweep: WideSweep,
  crossing: Crossing,
  frame_rate: FrameRate,
) {
  set_time_limit(300s)
  hand = each(Hand.drag(Swing { sweep, tempo }), Hand.fling(tempo, -sweep, F64(crossing) / 100.0))
  expect gain_from_rest([(:sail, hand)], frame_rate) >= 2.0
}

test "the weakest such drag, 25° at a steady speed and 35 strokes a minute, gains 2 m" {
  hand = Hand.fling(35, each(25, -25), 2.0)
  expect gain_from_rest([(:sail, hand)], [20, 27, 60, 128, 165][each(0..5)]) >= 2.0
}

type GentleTempo = Int where 10 <= it < 35

// A slow stroke that's flung wider than this paddles enough air toward the bow to lose ground.
type ModestSweep = Int where 15 <= it <= 70

test "below 35 strokes a minute, a fling of up to 70° goes ahead" (
  tempo: GentleTempo,
  sweep: ModestSweep,
  crossing: Crossing,
  frame_rate: FrameRate,
) {
  set_time_limit(300s)
  hand = Hand.fling(tempo, sweep, F64(crossing) / 100.0)
  expect gain_from_rest([(each(Part.sail, Part.rudder), hand)], frame_rate) > 0.0
}

test "a boat that has been backing goes ahead again when either part swings about astern" {
  set_time_limit(300s)
  (part, tempo) = (each(Part.sail, Part.rudder), each(70, 110, 150))
  frame_rate = each(20, 144)
  var trial = Trial()
  replace_boat(edit trial.scene, Boat(Hull { velocity: Vector(-each(0.3, 0.7), 0.0) }))
  expect trial.sail([(part, :switch(tempo))], even_frames(15, frame_rate)).meters >= 2.0
}

test "a wide fling of the rudder goes ahead too" {
  hand = Hand.fling(each(10, 35, 150), each(100, 175), 0.1)
  expect gain_from_rest([(:rudder, hand)], each(20, 144)) > 0.0
}

// The sail has four seconds to drift to one aim. Then it's given another, and is worked at once for
// 15 seconds. The hand may skip the start of its rhythm, so that it begins on the other side.
data Change { from: Int, to: Int, hand: Hand, skipped_seconds: F64 = 0.0 }

// Expects the boom to be within 60° of its new aim from three seconds on, and gives the meters that
// the boat gained.
fn Change.expect_about_aim(self, frame_rate: Int) -> F64 {
  var trial = Trial()
  trial.helm.rhythm(:sail).aim = @from
  _ = trial.sail([], even_frames(4, frame_rate))

  trial.helm.rhythm(:sail).aim = @to
  outcome = trial.sail([(:sail, @hand)], even_frames(15, frame_rate, start: @skipped_seconds))
  for angle in outcome.boom_angles[3 * frame_rate - 1..] {
    expect wrap_angle(angle - F64(@to).to_radians()).abs().to_degrees() <= 60.0
  }

  outcome.meters
}

test "keys that begin with the sail near the bow bring it astern, and take the boat ahead" {
  set_time_limit(120s)
  (from, stroke_seconds) = each((150, 0.5), (-150, 0.5), (180, 0.15), (180, 0.2), (180, 0.3))
  skipped_seconds = each(0.0, stroke_seconds)
  change = Change { from, to: 0, hand: :keys(stroke_seconds), skipped_seconds }
  expect change.expect_about_aim(each(20, 60, 144)) >= 2.0
}

test "keys that begin with the sail astern take it to an aim over the bow, and back the boat" {
  set_time_limit(120s)
  change = Change {
    from: 0,
    to: each(180, -180),
    hand: :keys(0.3),
    skipped_seconds: each(0.0, 0.3),
  }

  expect change.expect_about_aim(each(20, 60, 144)) <= -2.0
}

test "wherever the sail starts, the keys and the switch have it about its aim in three seconds" (
  aim: Aim,
  distance: Aim,
  tempo: Tempo,
  starts_with_d: Bool,
  frame_rate: FrameRate,
) {
  set_time_limit(300s)

  // Each run also starts as far from the aim as it can.
  from = aim + each(distance, 180)
  stroke_seconds = 60.0 / F64(tempo)
  hand = each(Hand.keys(stroke_seconds), Hand.switch(tempo))
  skipped_seconds = if starts_with_d { stroke_seconds } else { 0.0 }
  _ = Change { from, to: aim, hand, skipped_seconds }.expect_about_aim(frame_rate)
}

// The sail's switch is on, and the frames take these times in turn, and then 40 ms.
fn expect_steady_gain(frames: [FrameMicroseconds], tempo: Int) {
  var trial = Trial()
  outcome = trial.sail([(:sail, :switch(tempo))], uneven_frames(15, frames[..] + [40_000]))
  for speed in outcome.speeds { expect speed < 3.0 }
  expect outcome.meters >= 2.0
}

test "a stuttering screen still takes the boat 2 m ahead, and doesn't fling it" (
  frames: [FrameMicroseconds; 5],
  tempo: BriskTempo,
) {
  set_time_limit(300s)
  expect_steady_gain(frames, tempo)
}

test "a very short frame after a long one, which once flung the boat, leaves it steady" {
  expect_steady_gain([[0, 1, 100, 1000][each(0..4)]], each(35, 150))
}

// The boat lies idle for a while, after this part has been rocked.
fn rested(part: Part, tempo: Int, rocking_seconds: Int, idle_seconds: Int) -> Trial {
  var trial = Trial()
  _ = trial.sail([(part, :switch(tempo))], even_frames(rocking_seconds, 20))
  trial.helm.rhythm(part).is_rocking = false
  _ = trial.sail([], even_frames(idle_seconds, 20))
  trial
}

// The spin that a second's stroke leaves in eddies that are tight enough to be seen as whirls.
fn whirls_of_stroke(take trial: Trial, part: Part, degrees: Int) -> Int {
  _ = trial.sail([(part, held_at(degrees))], even_frames(1, 20))
  eddies = trial.scene.boat.foil(part).wake.eddies
  eddies.filter(eddy => eddy.core < 1.0).sum(eddy => eddy.spin.abs())
}

test "after a minute's rest, a stroke of the sail still leaves whirls" {
  expect whirls_of_stroke(rested(:sail, 60, 2, 60), :sail, each(50, -50)) > 50
}

type RockingSeconds = Int where 1 <= it <= 5
type IdleSeconds = Int where 10 <= it <= 70

// What's left of the old eddies, and the boat's own drift, can weaken a stroke by nearly half.
test "whatever came before a rest, the next stroke leaves whirls much as it does in a new bay" (
  tempo: Tempo,
  rocking_seconds: RockingSeconds,
  idle_seconds: IdleSeconds,
) {
  set_time_limit(300s)
  part = each(Part.sail, Part.rudder)
  trial = rested(part, tempo, rocking_seconds, idle_seconds)
  for degrees in [50, -50] {
    usual = whirls_of_stroke(Trial(), part, degrees)
    expect 3 * whirls_of_stroke(trial, part, degrees) > usual
  }
}
