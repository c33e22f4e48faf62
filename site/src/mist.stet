// Mist hangs over the bay in wisps, which the sail's eddies stretch and curl.
import math { pi }
import random { Rng }
import ./camera { Camera }
import ./flow { Vortex }
import ./speck { Speck, somewhere_in_view }
import ./vector { Vector, direction }

const hanging_count = 32

// A wisp gains a speck wherever two have drifted this many meters apart, up to its limit.
const widest_gap = 0.22
const most_specks = 220

// The sail draws a ribbon of mist from its edge, in pieces that each take this many seconds.
const piece_seconds = 0.15

pub data Wisp { specks: List<Speck>, is_ribbon: Bool, lifetime: F64, age: F64 = 0.0 }

pub fn Wisp.opacity(self) -> F64 {
  spent = min(@age / @lifetime, 1.0)
  if @is_ribbon { 1.0 - spent } else { 0.4 * (pi * spent).sin() }
}

pub type Mist { pub readonly wisps: List<Wisp>, pub readonly ribbon: Wisp, rng: Rng }

pub fn Mist.new(camera: Camera, tip: Vector) -> Mist {
  var rng = random.new(2), wisps = List<Wisp>()
  for _ in 0..hanging_count {
    wisp = hanging_wisp(edit rng, camera)
    wisps.push(Wisp { ..wisp, age: rng.float() * wisp.lifetime })
  }

  Mist { wisps, ribbon: ribbon_from(Speck { position: tip }), rng }
}

pub fn Mist.advance(edit self, vortices: [Vortex], tip: Vector, camera: Camera, seconds: F64) {
  for edit wisp in @wisps { wisp.advance(vortices, seconds) }
  @wisps.retain(wisp => wisp.age < wisp.lifetime)
  if @wisps.count(wisp => not wisp.is_ribbon) < hanging_count {
    @wisps.push(hanging_wisp(edit @rng, camera))
  }

  @ribbon.advance(vortices, seconds)
  @ribbon.specks.push(Speck { position: tip })
  if @ribbon.age > piece_seconds {
    @wisps.push(replace(edit @ribbon, ribbon_from(Speck { position: tip })))
  }
}

fn ribbon_from(speck: Speck) -> Wisp { Wisp { specks: [speck], is_ribbon: true, lifetime: 4.5 } }

fn hanging_wisp(edit rng: Rng, camera: Camera) -> Wisp {
  middle = somewhere_in_view(edit rng, camera, -1.0)
  along = direction(0.45 + 0.2 * rng.normal())
  phase = rng.float() * 6.0
  specks = List.filled_by(41, i => {
    x = 0.15 * F64(i - 20)
    Speck {
      position: middle + along * x + along.quarter_turned() * (0.3 * (0.8 * x + phase).sin()),
    }
  })

  Wisp { specks, is_ribbon: false, lifetime: 9.0 + 6.0 * rng.float() }
}

fn Wisp.advance(edit self, vortices: [Vortex], seconds: F64) {
  for edit speck in @specks { speck.drift(vortices, seconds) }
  for i in reverse 1..@specks.size {
    if @specks.size >= most_specks { break }
    if @specks[i].position.distance_to(@specks[i - 1].position) > widest_gap {
      @specks.insert(i, speck_before(@specks, i))
    }
  }

  // A wisp that's been stretched thin fades sooner.
  @age += seconds * (1.0 + 4.0 * (F64(@specks.size) / F64(most_specks)).powi(4))
}

// The new speck lies on the curve through its four neighbors, so that a curl stays round.
fn speck_before(specks: [Speck], index: Int) -> Speck {
  (a, b) = (specks[index - 1], specks[index])
  middle = a.position.toward(b.position, 0.5)
  outer =
    specks[max(index - 2, 0)].position.toward(specks[min(index + 1, specks.size - 1)].position, 0.5)
  Speck { position: middle.toward(outer, -0.125), velocity: a.velocity.toward(b.velocity, 0.5) }
}
