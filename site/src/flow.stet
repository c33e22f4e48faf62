// How eddies move the fluid around them, and so carry one another along.
import math { tau }
import ./vector { Vector }
import ./wake { Fluid, Wake }

// The circulation of one unit of spin, in square meters a second.
pub table unit_of_spin(fluid: Fluid) -> F64 {
  :air   => 0.1
  :water => 0.04
}

// How fast the square of an eddy's core grows, in square meters a second.
table spreading_rate(fluid: Fluid) -> F64 {
  :air   => 0.12
  :water => 0.04
}

// A center of circulation, which is either an eddy or a part of the spin around a surface.
pub data Vortex { position: Vector, circulation: F64, core: F64 }

pub fn vortices_of(wake: Wake) -> List<Vortex> {
  unit = unit_of_spin(wake.fluid)
  wake.eddies.map(eddy => Vortex {
    position: eddy.position,
    circulation: F64(eddy.spin) * unit,
    core: eddy.core,
  })
}

// Most of the page's time is spent in this loop, so it works on plain numbers.
pub fn velocity_at(point: Vector, vortices: [Vortex]) -> Vector {
  var x = 0.0, y = 0.0
  for vortex in vortices {
    dx = point.x - vortex.position.x
    dy = point.y - vortex.position.y
    swirl = vortex.circulation / (dx * dx + dy * dy + vortex.core * vortex.core)
    x -= dy * swirl
    y += dx * swirl
  }

  Vector(x / tau, y / tau)
}

// Moves each eddy with the flow of these vortices, while its core spreads.
pub fn carry(edit wake: Wake, vortices: [Vortex], seconds: F64) {
  claim wake.fluid == old wake.fluid and wake.bound_spin == old wake.bound_spin

  growth = spreading_rate(wake.fluid) * seconds
  for i in 0..wake.eddies.size {
    position = wake.eddies[i].position
    core = wake.eddies[i].core
    wake.move(
      i,
      position + velocity_at(position, vortices) * seconds,
      (core * core + growth).sqrt(),
    )
  }
}
