// A thin surface in a fluid, which serves for both the sail and the rudder. It's cut into panels
// that each hold a vortex. Their strengths keep the fluid from passing between them, and whatever
// spin that takes is paid for by shedding the opposite from the trailing edge.
import ./equations
import ./flow { Vortex, unit_of_spin, velocity_at }
import ./merging { is_merging }
import ./vector { Vector }
import ./wake { Eddy, Fluid, Wake, is_shedding }

pub const panel_count = 8

// Kilograms of fluid for each square meter of the picture. They're chosen for the feel of the boat.
table density(fluid: Fluid) -> F64 {
  :air   => 4.5
  :water => 24.0
}

// A surface drags a heavy lump of fluid with it. If it felt each push at once, the two would
// overreact to each other's last step and shake the boat apart. So a push is spread over this time.
const push_seconds = 0.05

pub type Foil {
  pub readonly wake: Wake,
  // The ends of the panels, from the pivot to the tip.
  pub readonly outline: List<Vector>,
  // The wake's bound spin, shared out among the panels.
  bound: List<Vortex>,
  pub readonly pushes: List<Push> = List.filled(panel_count, Push {}),
}

// The fluid's force on one panel, in newtons.
pub data Push { position: Vector = Vector {}, force: Vector = Vector {} }

// The end of a panel. Its slip is how fast it moves through the flow of the eddies.
data Joint { position: Vector, tangent: Vector, slip: Vector }

pub fn Foil.new(fluid: Fluid, take outline: List<Vector>) -> Foil {
  claim result.wake.fluid == fluid

  Foil { wake: Wake(fluid), bound: panel_vortices(outline, _ => 0.0), outline }
}

pub fn Foil.tip(self) -> Vector { @outline[panel_count] }

// Everything that stirs this fluid.
pub fn Foil.vortices(self) -> List<Vortex> { flow.vortices_of(@wake) + @bound }

// All that happens to a fluid's eddies in one step. Its own flow carries them, two that are distant
// from the tip may merge, and just the spin that the surface has lost is shed.
pub spec fn is_step(before: Foil, after: Foil, seconds: F64) -> Bool {
  vortices = before.vortices()
  carried = before.wake.eddies.map(eddy => flow.carried(eddy, vortices, seconds))
  shed = before.wake.bound_spin - after.wake.bound_spin
  any merged: List<Eddy> {
    is_merging(carried, merged, after.tip()) and is_shedding(merged, after.wake.eddies, shed)
  }
}

// Moves the surface to a new outline, and works out the fluid's push on each panel.
pub fn Foil.sweep(edit self, take outline: List<Vector>, seconds: F64) {
  claim @wake.fluid == old @wake.fluid and identical(@outline, old outline)
  claim is_step(old self, self, seconds)

  vortices = @vortices()
  flow.carry(edit @wake, vortices, seconds)
  merging.merge_distant(edit @wake, outline[panel_count])

  is_tip_first = is_moving_tip_first(@outline, outline, seconds)
  shed_from_trailing_edge(edit @wake, @outline, outline, is_tip_first, seconds)
  joints = joints_between(@outline, outline, @wake, seconds)
  shares = strengths(panel_vortices(outline, _ => 1.0), joints[1..panel_count], @wake)
  bound = panel_vortices(outline, i => shares[i])
  for i, force in forces_per_density(joints, @bound, bound, is_tip_first, seconds) {
    eased = @pushes[i].force.toward(force * density(@wake.fluid), seconds / push_seconds)
    @pushes[i] = Push { position: bound[i].position, force: eased }
  }

  @bound = bound
  @outline = outline
}

fn panel_vortices(outline: [Vector], circulation_of: fn(Int) -> F64) -> List<Vortex> {
  List.filled_by(panel_count, i => Vortex {
    position: outline[i].toward(outline[i + 1], 0.5),
    circulation: circulation_of(i),
    core: 0.4 * outline[i].distance_to(outline[i + 1]),
  })
}

fn joints_between(before: [Vector], after: [Vector], wake: Wake, seconds: F64) -> List<Joint> {
  eddies = flow.vortices_of(wake)
  List.filled_by(panel_count + 1, i => Joint {
    position: after[i],
    tangent: after[min(i + 1, panel_count)] - after[max(i - 1, 0)],
    slip: (after[i] - before[i]) / seconds - velocity_at(after[i], eddies),
  })
}

// Finds the eddy that would let the flow leave the edge smoothly, and sheds its whole units. The
// fraction stays on the surface until it has grown to a unit.
fn shed_from_trailing_edge(
  edit wake: Wake,
  before: [Vector],
  after: [Vector],
  is_tip_first: Bool,
  seconds: F64,
) {
  claim wake.fluid == old wake.fluid
  claim is_shedding(old wake.eddies, wake.eddies, old wake.bound_spin - wake.bound_spin)

  var joints = joints_between(before, after, wake, seconds)
  if is_tip_first { joints.reverse() }

  edge = joints[panel_count].position
  span = edge - joints[panel_count - 1].position
  newborn = Vortex { position: edge + span * 0.5, circulation: 1.0, core: 0.4 * span.length() }
  owed = strengths(panel_vortices(after, _ => 1.0) + [newborn], joints[1..], wake)[panel_count]
  spin = (owed / unit_of_spin(wake.fluid)).trunc().to_int() else panic("the flow isn't finite")
  wake.shed(spin, newborn.position, newborn.core)
}

// When a surface goes backward through the fluid, it's the edge at the pivot that trails. But a tip
// that's swung faster than that still sheds, so a stroke pushes the same way while the boat backs.
// This goes by the two ends alone, since the eddies and the cloth rush to and fro in every stroke.
fn is_moving_tip_first(before: [Vector], after: [Vector], seconds: F64) -> Bool {
  chord = after[panel_count] - after[0]
  backing_speed = (after[0] - before[0]).dot(chord) / (chord.length() * seconds)
  swinging_speed = chord.distance_to(before[panel_count] - before[0]) / seconds
  backing_speed > max(swinging_speed, 0.2)
}

// The circulations that add up to the wake's bound spin, and let nothing through the sealed joints.
fn strengths(unknowns: [Vortex], sealed: [Joint], wake: Wake) -> List<F64> {
  var rows = sealed.map(joint => {
    effects = unknowns.map(unknown => joint.tangent.cross(velocity_at(joint.position, [unknown])))
    effects + [joint.tangent.cross(joint.slip)]
  })

  rows.push(List.filled(unknowns.size, 1.0) + [F64(wake.bound_spin) * unit_of_spin(wake.fluid)])
  equations.solve(rows)
}

// A panel is pushed by the flow past its vortex, and by any change in the spin that lies between it
// and the leading edge. It's the old spin that has moved, since the change is counted where the
// panel ends up. Moving the new spin would count a part of it twice, and drag on a fast stroke.
fn forces_per_density(
  joints: [Joint],
  before: [Vortex],
  after: [Vortex],
  is_tip_first: Bool,
  seconds: F64,
) -> List<Vector> {
  changes = List.filled_by(panel_count, i => after[i].circulation - before[i].circulation)
  shed_at_pivot = if is_tip_first { changes.sum() } else { 0.0 }
  List.filled_by(panel_count, i => {
    change = changes[..i].sum() + changes[i] / 2.0 - shed_at_pivot
    slip = joints[i].slip.toward(joints[i + 1].slip, 0.5)
    span = joints[i + 1].position - joints[i].position
    (slip * before[i].circulation - span * (change / seconds)).quarter_turned()
  })
}
