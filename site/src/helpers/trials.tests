// A sailing trial: hands work the boat for some frames, and it's measured after each.
import ../helm { Helm }
import ../scene { Scene, move_only_boat }
import ../spar { Part }
import ../vector { Vector }
import ./hands { Hand }
import ./ranges { FrameMicroseconds }

// A dead calm, as the page has it in a window of 900 by 900.
pub fn new_scene() -> Scene { Scene(Vector(900.0, 900.0)) }

// The hands take their places for this time, and then this many seconds pass.
pub data Frame { time: F64, seconds: F64 }

// Frames that start late skip the start of a hand's rhythm.
pub fn even_frames(seconds: Int, frame_rate: Int, start: F64 = 0.0) -> List<Frame> {
  length = 1.0 / F64(frame_rate)
  List.filled_by(seconds * frame_rate, i => Frame {
    time: start + F64(i) * length,
    seconds: length,
  })
}

// They take these lengths in turn, for as many rounds as it takes to fill the seconds.
pub fn uneven_frames(seconds: Int, lengths: [FrameMicroseconds]) -> List<Frame> {
  var frames = List<Frame>(), time = 0.0
  while time < F64(seconds) {
    for microseconds in lengths {
      frame = Frame { time, seconds: F64(microseconds) / 1_000_000.0 }
      frames.push(frame)
      time += frame.seconds
    }
  }

  frames
}

pub data Trial { scene: Scene, helm: Helm }

pub fn Trial.new() -> Trial { Trial { scene: new_scene(), helm: Helm(false) } }

pub data Outcome {
  // What the boat gained along the way that its bow points, less any that it lost.
  meters: F64 = 0.0,
  // The boat's speed in meters a second, and the boom's angle in radians, after each frame.
  speeds: List<F64> = [],
  boom_angles: List<F64> = [],
}

pub fn Trial.sail(edit self, hands: [(Part, Hand)], frames: [Frame]) -> Outcome {
  var outcome = Outcome {}
  for frame in frames {
    for (part, hand) in hands { hand.work(part, edit @helm, @scene, frame.time) }
    before = @scene.boat.hull
    move_only_boat(edit @scene, edit @helm, frame.seconds)
    outcome.meters += before.to_boat(@scene.boat.hull.position).x
    outcome.speeds.push(@scene.boat.hull.velocity.length())
    outcome.boom_angles.push(@scene.boat.boom.angle)
  }

  outcome
}
