import ./helm { Helm }
import ./helpers/made_up_voyages { logged, sailed }
import ./helpers/ranges { Aim, FrameMicroseconds }
import ./scene { Scene }
import ./spar { Part }
import ./vector { Vector, wrap_angle }

test "a voyage that's home at 9:59.9 counts, but not at 10:00.0, or if it never gets there" {
  expect sailed([1000, 2000, 3000, 599_999]).time() == 5999
  expect Passage.of(logged([1000, 2000, 3000, 600_000])) is none
  expect Passage.of(logged([1000, 2000, 3000])) is none
}

test "the marks stop at ten minutes, though the clock doesn't" {
  logbook = logged([3_600_000])
  expect logbook.marks.size == 12_000 and logbook.tenths() == 36_000
}

test "the ghost starts where its boat did, keeps to the clock, and waits where it got home" {
  passage = sailed([9700, 26_300, 51_500, 75_130])
  for (milliseconds, meters) in [(0, 0.0), (10, 0.01), (42_345, 42.345), (75_150, 75.13)] {
    expect passage.pose_at(1000 * milliseconds).position.x.is_near(meters, 0.001)
  }

  expect passage.pose_at(3_600_000_000).position == Vector(75.13, 0.0)
}

type Milliseconds = Int where 1 <= it < 600_000

test "a passage reads back as it was saved" (time: Milliseconds) {
  passage = sailed([0, time / 2, time, time])
  expect json.try_decode<Passage>(json.encode(passage)) == passage
}

test "saved text is unreadable unless it's a whole voyage, with a ghost of the same length" {
  mark = "[0,0,0,0,0,0]"
  for (splits, marks, is_readable) in [
    ("0,0,1,1", 3, true), ("0,0,1,1", 5, true), ("0,0,1,1", 2, false), ("0,0,1,1", 6, false),
    ("0,0,0,0", 0, false), ("0,1,1", 3, false), ("0,0,1,1,1", 3, false), ("", 3, false),
    ("0,1,0,1", 3, false), ("-1,0,1,1", 3, false), ("0,0,1,6000", 12_001, false),
  ] {
    text = "\{\"splits\":[{splits}],\"marks\":[{List.filled(marks, mark).join(",")}]}"
    expect (json.try_decode<Passage>(text) is not none) == is_readable
  }

  expect json.try_decode<Passage>(`{"splits":[0,0,0,0],"marks":[[0,0,0]]}`) is none
}

fn degrees_between(a: F64, b: F64) -> F64 { wrap_angle(a - b).abs().to_degrees() }

// Sails for a while, and expects the saved ghost to match the boat as it was after every frame.
// It gives the ghost, which is home where the sailing stopped.
fn expect_faithful_ghost(
  frames: [FrameMicroseconds],
  seconds: Int,
  work: fn(edit Helm, Microseconds),
) -> Passage {
  var scene = Scene(Vector(100.0, 100.0)), helm = Helm(false), time = 0
  var seen = List<(Microseconds, Vector, List<F64>)>()
  while time < seconds * 1_000_000 {
    for elapsed in frames {
      work(edit helm, time)
      _ = scene.advance(edit helm, F64(elapsed) / 1_000_000.0)
      time += elapsed
      boat = scene.boat
      angles: List<F64> = [boat.hull.heading, boat.boom.angle, boat.rudder.angle]
      seen.push((scene.logbook.clock, boat.hull.position, angles))
    }
  }

  var logbook = scene.logbook
  while not logbook.is_home() { logbook.enter(Pose.of(scene.boat), :home, 0) }
  saved = json.encode(Passage.of(logbook) else panic("it should count"))
  passage = json.decode<Passage>(saved)
  for (clock, position, angles) in seen {
    ghost = passage.pose_at(clock)
    expect ghost.position.distance_to(position) <= 0.1
    for i, angle in [ghost.heading, ghost.boom, ghost.rudder] {
      expect degrees_between(angle, angles[i]) <= 10.0
    }
  }

  passage
}

test "the ghost follows fast waggling, and its sail stays over the bow while it flaps there" {
  set_time_limit(120s)
  passage = expect_faithful_ghost([1_000_000 / each(144, 20)], 12, (edit helm, time) => {
    for part in [Part.sail, :rudder] {
      helm.rhythm(part).tempo = 150
      helm.rhythm(part).is_rocking = true
    }

    helm.rhythm(:sail).aim = if 2_000_000 < time < 10_000_000 { 180 } else { 0 }
  })

  booms = List.filled_by(5000, i => passage.pose_at(5_000_000 + 1000 * i).boom.to_degrees())
  expect booms.all(boom => boom.abs() > 140.0)
  expect booms.any(boom => boom > 0.0) and booms.any(boom => boom < 0.0)
}

// One frame in each round takes some time, so that the sailing ends.
type LastFrame = Int where 4000 <= it <= 50_000
type StrokeMicroseconds = Int where 30_000 <= it <= 1_500_000

test "however the frames fall and the keys are thrashed, the ghost is within 10 cm and 10°" (
  frames: [FrameMicroseconds; 3],
  last: LastFrame,
  stroke: StrokeMicroseconds,
  aim: Aim,
) {
  set_time_limit(300s)
  _ = expect_faithful_ghost(frames[..] + [FrameMicroseconds(last)], 5, (edit helm, time) => {
    helm.rhythm(:sail).aim = aim
    helm.release_all()
    codes = if time / stroke % 2 == 0 { ["KeyA", "ArrowLeft"] } else { ["KeyD", "ArrowRight"] }
    for code in codes { _ = helm.press_key(code) }
  })
}
