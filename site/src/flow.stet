// How eddies move the fluid around them, and so carry one another along.
import math { tau }
import ./vector { Vector }
import ./wake { Eddy, Fluid, Wake }

// In meters, and wider than the bay.
const widest_core = 500.0

// The circulation of one unit of spin, in square meters a second.
pub table unit_of_spin(fluid: Fluid) -> F64 {
  :air   => 0.3
  :water => 0.08
}

// How fast the square of a young eddy's core grows, in square meters a second.
table spreading_rate(fluid: Fluid) -> F64 {
  :air   => 0.1
  :water => 0.03
}

// A center of circulation, which is either an eddy or a part of the spin around a surface.
pub data Vortex { position: Vector, circulation: F64, core: F64 }

pub fn vortices_of(wake: Wake) -> List<Vortex> {
  unit = unit_of_spin(wake.fluid)
  wake.eddies.map(eddy => Vortex {
    position: eddy.position,
    circulation: F64(eddy.spin) * unit,
    core: eddy.core,
  })
}

// Most of the page's time is spent in this loop, so it works on plain numbers.
pub fn velocity_at(point: Vector, vortices: [Vortex]) -> Vector {
  var x = 0.0, y = 0.0
  for vortex in vortices {
    dx = point.x - vortex.position.x
    dy = point.y - vortex.position.y
    swirl = vortex.circulation / (dx * dx + dy * dy + vortex.core * vortex.core)
    x -= dy * swirl
    y += dx * swirl
  }

  Vector(x / tau, y / tau)
}

// Moves each eddy with the flow of these vortices, while its core spreads.
pub fn carry(edit wake: Wake, vortices: [Vortex], seconds: F64) {
  claim wake.fluid == old wake.fluid and wake.bound_spin == old wake.bound_spin
  claim identical(wake.eddies, old wake.eddies.map(eddy => carried(eddy, vortices, seconds)))

  for i in 0..wake.eddies.size {
    moved = carried(wake.eddies[i], vortices, seconds)
    wake.move(i, moved.position, moved.core)
  }
}

pub fn carried(eddy: Eddy, vortices: [Vortex], seconds: F64) -> Eddy {
  drift = velocity_at(eddy.position, vortices) * seconds
  Eddy { ..eddy, position: eddy.position + drift, core: spread_core(eddy, seconds) }
}

// An eddy never loses spin. It fades by spreading ever faster, until it overlaps the opposite ones
// and can merge with them.
fn spread_core(eddy: Eddy, seconds: F64) -> F64 {
  area = eddy.core * eddy.core
  min((area + (spreading_rate(eddy.fluid) + 0.3 * area) * seconds).sqrt(), widest_core)
}
