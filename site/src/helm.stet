// What the sailor's hands are doing, and so where the sail and the rudder are being pulled.
import math { pi, tau }
import ./boat { Boat }
import ./camera { Camera }
import ./spar { Part, Spar }
import ./vector { Vector, wrap_angle }

// These are in radians to either side of the aim.
const key_sweep = 0.9
const rocking_sweep = 0.55

// A spar that's let go is pulled only this far at a time, so that it drifts back gently.
const longest_slack_pull = 0.16

// The boom takes the short way to where it's pulled, so a pull has to be less than half a turn.
const longest_pull = 3.0

// Keys go by their place on the keyboard, whatever letters it has.
table Key             | code: Str    | part: Part | side: F64 {
  sail_to_port        | "KeyA"       | :sail      | -1.0
  sail_to_starboard   | "KeyD"       | :sail      | 1.0
  rudder_to_port      | "ArrowLeft"  | :rudder    | -1.0
  rudder_to_starboard | "ArrowRight" | :rudder    | 1.0
}

// The aim is the angle that a spar rests at or rocks about, in degrees to starboard of astern. The
// tempo is in strokes a minute, where there and back is two strokes.
pub data Rhythm { is_rocking: Bool, tempo: Int, aim: Int = 0, strokes: F64 = 0.0 }

fn Rhythm.aim_angle(self) -> F64 { F64(@aim).to_radians() }

// The lead is how far the pointer has gone around the pivot beyond its spar, in radians. After a
// quick, wide stroke that's more than half a turn.
data Grip { pointer: Int, part: Part, pixel: Vector, lead: F64 = 0.0 }

fn Grip.angle(self, boat: Boat, camera: Camera) -> F64 {
  boat.spar(@part).angle_toward(boat.hull.to_boat(camera.to_world(@pixel)))
}

// Whole turns are dropped, so that a pointer that's whirled around doesn't wind the boom up.
fn Grip.lead_now(self, boat: Boat, camera: Camera) -> F64 {
  gained = wrap_angle(@angle(boat, camera) - boat.spar(@part).angle - @lead)
  (@lead + gained) % tau
}

pub type Helm { sail: Rhythm, rudder: Rhythm, grips: List<Grip> = [], keys: List<Key> = [] }

pub fn Helm.new(is_rocking: Bool) -> Helm {
  Helm { sail: Rhythm { is_rocking, tempo: 35 }, rudder: Rhythm { is_rocking, tempo: 60 } }
}

// Everything is let go, switched off and aimed astern, and only the tempos are kept.
pub fn Helm.at_rest(self) -> Helm {
  Helm {
    sail: Rhythm { is_rocking: false, tempo: @sail.tempo },
    rudder: Rhythm { is_rocking: false, tempo: @rudder.tempo },
  }
}

pub fn Helm.rhythm(self, part: Part) -> edit Rhythm {
  if part == :sail { @sail } else { @rudder }
}

pub fn Helm.is_gripped(self, part: Part) -> Bool { @grips.any(grip => grip.part == part) }

// The nearest part that no pointer has hold of, so a second finger always gets the other one.
pub fn Helm.part_to_grip(self, point: Vector, boat: Boat) -> Part? {
  free = Part.all.filter(part => not @is_gripped(part))
  free.min_by(part => boat.spar(part).distance_to(boat.hull.to_boat(point)))
}

pub fn Helm.grip(edit self, pointer: Int, pixel: Vector, boat: Boat, camera: Camera) {
  @release(pointer)
  part = @part_to_grip(camera.to_world(pixel), boat) else return
  @grips.push(Grip { pointer, part, pixel })
  @rhythm(part).is_rocking = false
}

pub fn Helm.drag(edit self, pointer: Int, pixel: Vector) {
  for edit grip in @grips {
    if grip.pointer == pointer { grip.pixel = pixel }
  }
}

pub fn Helm.release(edit self, pointer: Int) { @grips.retain(grip => grip.pointer != pointer) }

// Returns false if the key isn't one of the helm's.
pub fn Helm.press_key(edit self, code: Str) -> Bool {
  key = Key.all.first_where(known => known.code == code) else return false
  if not @keys.has(key) { @keys.push(key) }
  @rhythm(key.part).is_rocking = false
  true
}

pub fn Helm.release_key(edit self, code: Str) { @keys.retain(key => key.code != code) }

pub fn Helm.release_all(edit self) {
  @grips.clear()
  @keys.clear()
}

pub fn Helm.track_pointers(edit self, boat: Boat, camera: Camera) {
  for edit grip in @grips { grip.lead = grip.lead_now(boat, camera) }
}

pub fn Helm.keep_time(edit self, seconds: F64) {
  for part in Part.all {
    edit rhythm = @rhythm(part)
    rhythm.strokes = if rhythm.is_rocking {
      rhythm.strokes + F64(rhythm.tempo) * seconds / 60.0
    } else {
      0.0
    }
  }
}

// The angle that a part is pulled toward. The first of these four that applies has its way.
pub fn Helm.pull(self, part: Part, boat: Boat, camera: Camera) -> F64 {
  rhythm = @rhythm(part)
  if @grips.first_where(held => held.part == part) is some(grip) {
    pull_of_pointer(grip, boat, camera)
  } else if @keys.last_where(held => held.part == part) is some(latest_key) {
    pull_of_key(latest_key, boat.spar(part), rhythm.aim_angle())
  } else if rhythm.is_rocking {
    pull_of_rhythm(rhythm)
  } else {
    pull_of_slack(boat.spar(part), rhythm.aim_angle())
  }
}

// The boom goes around the mast the same way as the pointer did, even if that's the long way.
fn pull_of_pointer(grip: Grip, boat: Boat, camera: Camera) -> F64 {
  match grip.part {
    :sail => boat.boom.angle + grip.lead_now(boat, camera).clamp(-longest_pull, longest_pull)
    :rudder => grip.angle(boat, camera)
  }
}

fn pull_of_key(key: Key, spar: Spar, aim: F64) -> F64 {
  if is_far_off_boom(spar, aim) { aim } else { aim + key.side * key_sweep }
}

// From far off, the short ways to the two sides go opposite ways around the mast, and strokes would
// cancel out. So the boom heads for its aim until both sides are within one pull. The rudder needs
// no such rule, since its stops leave it only one way to go.
fn is_far_off_boom(spar: Spar, aim: F64) -> Bool {
  spar.part == :sail and wrap_angle(aim - spar.angle).abs() + key_sweep > longest_pull
}

fn pull_of_rhythm(rhythm: Rhythm) -> F64 {
  rhythm.aim_angle() + rocking_sweep * (pi * rhythm.strokes).sin()
}

fn pull_of_slack(spar: Spar, aim: F64) -> F64 {
  spar.angle + wrap_angle(aim - spar.angle).clamp(-longest_slack_pull, longest_slack_pull)
}
