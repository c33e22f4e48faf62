// The soft sail. Its shape between the mast and the end of the boom is a sum of waves: a belly, an
// S and a ripple. It has a little more cloth than the boom is long, so it hangs to one side or the
// other, and pops through when the air presses on the wrong one.
import math { pi }

const wave_count = 3

// The depth in meters of the belly that takes up all the slack.
const full_belly = 0.3

// The mass of each wave, in kilograms.
const mass = 2.3

type Wave { depth: F64 = 0.0, speed: F64 = 0.0 }

pub type Cloth {
  waves: List<Wave>,
  // This is 1 or -1, for the side to which the sail last filled.
  side: F64 = 1.0,
  pub readonly pops: Int = 0,
  pub readonly seconds_since_pop: F64 = F64.infinity(),
}

// A force in newtons across the sail, at a share of the way from the mast.
pub data Load { share: F64, force: F64 }

pub fn Cloth.new() -> Cloth {
  Cloth { waves: List.filled_by(wave_count, i => Wave { depth: if i == 0 { 0.25 } else { 0.0 } }) }
}

// How far the cloth stands off from the boom.
pub fn Cloth.offset(self, share: F64) -> F64 {
  var offset = 0.0
  for i, wave in @waves { offset += wave.depth * wave_shape(i, share) }
  offset
}

fn wave_shape(index: Int, share: F64) -> F64 { (F64(index + 1) * pi * share).sin() }

pub fn Cloth.advance(edit self, loads: [Load], seconds: F64) {
  tension = @tension()
  for i, edit wave in @waves {
    load = loads.sum(one => one.force * wave_shape(i, one.share))
    curvature = F64((i + 1) * (i + 1))
    stiffness = (tension + 2.0 * curvature) * curvature
    wave.speed += (load / mass - stiffness * wave.depth - 9.0 * wave.speed) * seconds
    wave.depth += wave.speed * seconds
  }

  @seconds_since_pop += seconds
  if @waves[0].depth * @side < -0.7 * full_belly {
    @side = -@side
    @pops += 1
    @seconds_since_pop = 0.0
  }
}

// Taut cloth pulls back hard. Slack cloth pushes gently outward, which keeps it from lying flat.
fn Cloth.tension(self) -> F64 {
  var stretch = -1.0
  for i, wave in @waves { stretch += (F64(i + 1) * wave.depth / full_belly).powi(2) }
  if stretch > 0.0 { 220.0 * min(stretch, 5.0) } else { 7.0 * stretch }
}
