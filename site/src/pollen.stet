// Pollen settles on the water in long drifts, which the rudder's eddies wind into spirals.
import random { Rng }
import ./camera { Camera }
import ./flow { Vortex }
import ./speck { Speck, somewhere_in_view }
import ./vector { Vector }

const grain_count = 5000
const drift_spacing = 1.5
const lifetime = 10.0

// Pollen clings to the rudder, and this many grains come off for each meter that its tip moves.
const grains_per_meter = 90.0

// Two points chase each grain, one after the other, and give it a curved trail.
pub data Grain { speck: Speck, trail_bend: Vector, trail_end: Vector, age: F64, size: F64 }

fn Grain.new(position: Vector, age: F64, size: F64) -> Grain {
  Grain { speck: Speck { position }, trail_bend: position, trail_end: position, age, size }
}

// A grain grows as it lands and shrinks as it sinks, so that none blinks in or out.
pub fn Grain.shown_size(self) -> F64 { @size * min(min(@age * 6.0, lifetime - @age), 1.0) }

fn Grain.advance(edit self, vortices: [Vortex], seconds: F64) {
  @trail_end = @trail_end.toward(@trail_bend, 6.0 * seconds)
  @trail_bend = @trail_bend.toward(@speck.position, 6.0 * seconds)
  @speck.drift(vortices, seconds)
  @age += seconds
}

pub type Pollen { pub readonly grains: List<Grain>, rng: Rng, last_tip: Vector, owed: F64 = 0.0 }

pub fn Pollen.new(camera: Camera, tip: Vector) -> Pollen {
  var rng = random.new(1), grains = List<Grain>()
  for _ in 0..grain_count {
    position = place_in_drift(edit rng, camera)
    grains.push(Grain(position, rng.float() * lifetime, 0.014 + 0.018 * rng.float().powi(2)))
  }

  Pollen { grains, rng, last_tip: tip }
}

pub fn Pollen.advance(edit self, vortices: [Vortex], tip: Vector, camera: Camera, seconds: F64) {
  @owed = min(@owed + grains_per_meter * tip.distance_to(@last_tip), 10.0)
  for edit grain in @grains {
    grain.advance(vortices, seconds)
    if grain.age < lifetime { continue }
    position = if @owed >= 1.0 {
      @owed -= 1.0
      @last_tip.toward(tip, @rng.float()) + Vector(@rng.normal(), @rng.normal()) * 0.04
    } else {
      place_in_drift(edit @rng, camera)
    }

    grain = Grain(position, grain.age - lifetime, grain.size)
  }

  @last_tip = tip
}

// The drifts are parallel lines, bent by a few waves.
fn place_in_drift(edit rng: Rng, camera: Camera) -> Vector {
  Vector { x, y } = somewhere_in_view(edit rng, camera, 1.5)
  lane = (y / drift_spacing).round() * drift_spacing
  width = 0.03 + 0.2 * (0.5 * x + 2.3 * lane).sin().powi(2)
  bend = 0.9 * (0.31 * x + 0.4 * lane).sin() + 0.3 * (0.9 * x - 1.3 * lane).sin()
  Vector(x, lane + bend + width * rng.normal())
}
