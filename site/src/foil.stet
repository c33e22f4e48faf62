// A thin surface in a fluid, which serves for both the sail and the rudder. It's cut into panels
// that each hold a vortex. Their strengths keep the fluid from passing through, and whatever spin
// that takes is paid for by shedding the opposite from the trailing edge.
import ./equations
import ./flow { Vortex, unit_of_spin, velocity_at }
import ./merging
import ./vector { Vector }
import ./wake { Fluid, Wake }

pub const panel_count = 8

// Kilograms of fluid for each square meter of the picture. They're chosen for the feel of the boat.
pub table density(fluid: Fluid) -> F64 {
  :air   => 3.5
  :water => 14.0
}

pub type Foil {
  pub readonly wake: Wake,
  // The ends of the panels, from the leading edge to the trailing edge.
  pub readonly outline: List<Vector>,
  // The wake's bound spin, shared out among the panels.
  bound: List<Vortex> = [],
}

// What the fluid did to one panel in one step, in newton seconds.
pub data Push { position: Vector, impulse: Vector }

// A panel has its vortex a quarter of the way along, and the flow is tested at three quarters.
data Panel { center: Vector, probe: Vector, span: Vector, velocity: Vector }

pub fn Foil.new(fluid: Fluid, take outline: List<Vector>) -> Foil {
  claim result.wake.fluid == fluid

  Foil { wake: Wake(fluid), outline }
}

pub fn Foil.trailing_edge(self) -> Vector { @outline[panel_count] }

// Everything that stirs this fluid.
pub fn Foil.vortices(self) -> List<Vortex> { flow.vortices_of(@wake) + @bound }

// Moves the surface to a new outline, and returns the fluid's push on each panel.
pub fn Foil.sweep(edit self, take outline: List<Vector>, seconds: F64) -> List<Push> {
  claim @wake.fluid == old @wake.fluid

  vortices = @vortices()
  flow.carry(edit @wake, vortices, seconds)
  merging.merge_distant(edit @wake, outline[panel_count])

  panels = panels_between(@outline, outline, seconds)
  shed_from_edge(edit @wake, panels)
  bound = share_bound_spin(@wake, panels)
  pushes = pushes_on(panels, @wake, @bound, bound, seconds)
  @bound = bound
  @outline = outline
  pushes
}

fn panels_between(before: [Vector], after: [Vector], seconds: F64) -> List<Panel> {
  List.filled_by(panel_count, i => {
    probe = after[i].toward(after[i + 1], 0.75)
    Panel {
      center: after[i].toward(after[i + 1], 0.25),
      probe,
      span: after[i + 1] - after[i],
      velocity: (probe - before[i].toward(before[i + 1], 0.75)) / seconds,
    }
  })
}

fn Panel.vortex(self, circulation: F64) -> Vortex {
  Vortex { position: @center, circulation, core: 0.4 * @span.length() }
}

// Finds the eddy that would let the flow leave the edge smoothly, and sheds its whole units. The
// fraction stays on the surface until it has grown to a unit.
fn shed_from_edge(edit wake: Wake, panels: [Panel]) {
  last = panels[panel_count - 1]
  newborn = Vortex { ..last.vortex(1.0), position: last.center + last.span }
  unknowns = panels.map(panel => panel.vortex(1.0)) + [newborn]
  units = strengths(unknowns, panels, wake)[panel_count] / unit_of_spin(wake.fluid)
  spin = units.trunc().to_int() else panic("the flow is no longer finite")
  wake.shed(spin, newborn.position, newborn.core)
}

// The total is fixed by the wake, so the last panel is left to leak the fraction that wasn't shed.
fn share_bound_spin(wake: Wake, panels: [Panel]) -> List<Vortex> {
  shares = strengths(panels.map(panel => panel.vortex(1.0)), panels[..panel_count - 1], wake)
  List.filled_by(panel_count, i => panels[i].vortex(shares[i]))
}

// The circulations that add up to the wake's bound spin, and let nothing through the sealed panels.
fn strengths(unknowns: [Vortex], sealed: [Panel], wake: Wake) -> List<F64> {
  eddies = flow.vortices_of(wake)
  var rows = sealed.map(panel => {
    leak = panel.span.cross(panel.velocity - velocity_at(panel.probe, eddies))
    unknowns.map(unknown => panel.span.cross(velocity_at(panel.probe, [unknown]))) + [leak]
  })

  rows.push(List.filled(unknowns.size, 1.0) + [F64(wake.bound_spin) * unit_of_spin(wake.fluid)])
  equations.solve(rows)
}

// A panel is pushed by the flow past its vortex, and by any change in the spin that's ahead of it.
fn pushes_on(
  panels: [Panel],
  wake: Wake,
  before: [Vortex],
  after: [Vortex],
  seconds: F64,
) -> List<Push> {
  eddies = flow.vortices_of(wake)
  var pushes = List<Push>(), change = 0.0
  for i, panel in panels {
    change += after[i].circulation - (before.get(i)?.circulation else 0.0)
    slip = panel.velocity - velocity_at(panel.center, eddies)
    swept = slip * (after[i].circulation * seconds) - panel.span * change
    pushes.push(Push {
      position: panel.center,
      impulse: swept.quarter_turned() * density(wake.fluid),
    })
  }

  pushes
}
