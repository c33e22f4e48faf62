// Which way the boom goes around the mast, when it follows a pointer or has a new aim.
import ./helpers/hands { Hand, held_at }
import ./helpers/ranges { Aim, FrameRate, Tempo }
import ./helpers/trials { Frame, Trial, even_frames }
import ./vector { wrap_angle }

// The boom's angles in degrees, as a pointer leaves the first of these and goes by way of the rest.
fn boom_after(path: [Int]) -> List<F64> {
  var trial = Trial(), angles = List<F64>()
  for leg, degrees in path {
    // The boom has time to catch up with the first and the last.
    is_end = leg == 0 or leg == path.size - 1
    frames = if is_end { even_frames(4, 20) } else { [Frame { time: 0.0, seconds: 0.05 }] }
    outcome = trial.sail([(:sail, held_at(degrees))], frames)
    if leg > 0 { angles.extend(outcome.boom_angles) }
  }

  angles.map(angle => angle.to_degrees())
}

test "the boom goes around the mast the way that the pointer went, even if that's the long way" {
  (side, degrees) = (each(1, -1), each(60, 100, 150))
  is_by_bow = each(false, true)
  angles = boom_after([side * degrees, if is_by_bow { 180 } else { 0 }, -side * degrees])
  expect angles.any(angle => angle.abs() > 170.0) == is_by_bow
  expect angles.any(angle => angle.abs() < 10.0) != is_by_bow
  expect angles[angles.size - 1].is_near(F64(-side * degrees), 3.0)
}

test "a pointer that's whirled around the mast doesn't leave the boom spinning" {
  side = each(1, -1)
  angles = boom_after(List.filled_by(42, i => side * 90 * i))
  expect angles[angles.size - 20..].all(angle => angle.is_near(F64(side * 90), 3.0))
}

// The sail has four seconds to drift to one aim. Then it's given another, and is worked at once for
// 15 seconds. The hand may skip the start of its rhythm, so that it begins on the other side.
data Change { from: Int, to: Int, hand: Hand, skipped_seconds: F64 = 0.0 }

// Expects the boom to be within 60° of its new aim from three seconds on, and gives the meters that
// the boat gained.
fn Change.expect_about_aim(self, frame_rate: Int) -> F64 {
  var trial = Trial()
  trial.helm.rhythm(:sail).aim = @from
  _ = trial.sail([], even_frames(4, frame_rate))

  trial.helm.rhythm(:sail).aim = @to
  outcome = trial.sail([(:sail, @hand)], even_frames(15, frame_rate, start: @skipped_seconds))
  for angle in outcome.boom_angles[3 * frame_rate - 1..] {
    expect wrap_angle(angle - F64(@to).to_radians()).abs().to_degrees() <= 60.0
  }

  outcome.meters
}

test "keys that begin with the sail near the bow bring it astern, and take the boat ahead" {
  set_time_limit(120s)
  (from, stroke_seconds) = each((150, 0.5), (-150, 0.5), (180, 0.15), (180, 0.2), (180, 0.3))
  skipped_seconds = each(0.0, stroke_seconds)
  change = Change { from, to: 0, hand: :keys(stroke_seconds), skipped_seconds }
  expect change.expect_about_aim(each(20, 60, 144)) >= 2.0
}

test "keys that begin with the sail astern take it to an aim over the bow, and back the boat" {
  set_time_limit(120s)
  change = Change {
    from: 0,
    to: each(180, -180),
    hand: :keys(0.3),
    skipped_seconds: each(0.0, 0.3),
  }

  expect change.expect_about_aim(each(20, 60, 144)) <= -2.0
}

test "wherever the sail starts, the keys and the switch have it about its aim in three seconds" (
  aim: Aim,
  distance: Aim,
  tempo: Tempo,
  starts_with_d: Bool,
  frame_rate: FrameRate,
) {
  set_time_limit(300s)

  // Each run also starts as far from the aim as it can.
  from = aim + each(distance, 180)
  stroke_seconds = 60.0 / F64(tempo)
  hand = each(Hand.keys(stroke_seconds), Hand.switch(tempo))
  skipped_seconds = if starts_with_d { stroke_seconds } else { 0.0 }
  _ = Change { from, to: aim, hand, skipped_seconds }.expect_about_aim(frame_rate)
}
