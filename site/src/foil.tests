import math { pi }
import ./cloth { Cloth, Load }
import ./vector { direction }

// A plate a meter long, whose leading edge is at x.
fn plate(x: F64, angle: F64) -> List<Vector> {
  List.filled_by(
    panel_count + 1,
    i => Vector(x, 0.0) - direction(angle) * (F64(i) / F64(panel_count)),
  )
}

// A plate at rest, whose middle is at 0, 0. It has shed these spins, at these x and y.
pub fn plate_among(fluid: Fluid, eddies: [(Int, F64, F64)]) -> Foil {
  var foil = Foil(fluid, plate(0.5, 0.0))
  for (spin, x, y) in eddies { foil.wake.shed(spin, Vector(x, y), 0.1) }
  foil
}

// Tows a plate at 4 meters a second for 8 seconds, and also gives the mean force in the last one.
fn towed(angle: F64) -> (Foil, Vector) {
  var foil = Foil(:water, plate(0.0, angle)), force = Vector {}
  for step in 1..=800 {
    foil.sweep(plate(0.04 * F64(step), angle), 0.01)
    for push in foil.pushes {
      if step > 700 { force += push.force / 100.0 }
    }
  }

  (foil, force)
}

test "a plate that slides edgewise sheds nothing and feels nothing" {
  (foil, force) = towed(0.0)
  expect foil.wake.eddies.is_empty() and force.length() == 0.0
}

test "a tilted plate has the circulation and the lift of thin airfoil theory" {
  angle = each(0.2, -0.2)
  (foil, force) = towed(angle)
  circulation = pi * 4.0 * angle.sin()
  expect (F64(foil.wake.bound_spin) * unit_of_spin(:water) / circulation).is_near(1.0, 0.1)
  expect (force.y / (density(:water) * 4.0 * circulation)).is_near(1.0, 0.1)
}

test "the first eddy of a stroke leaves from the trailing edge" {
  var foil = Foil(:water, plate(0.0, 0.0))
  foil.sweep(plate(0.0, 0.05), 0.01)
  [eddy] = foil.wake.eddies else panic("there should be one eddy")
  expect eddy.position.distance_to(foil.tip()) < 0.07
}

// A plate whose leading edge is at the origin, and whose middle stands off by this depth.
fn bellied(angle: F64, depth: F64) -> List<Vector> {
  flat = plate(0.0, angle)
  List.filled_by(panel_count + 1, i => {
    offset = depth * (pi * F64(i) / F64(panel_count)).sin()
    flat[i] + direction(angle).quarter_turned() * offset
  })
}

test "a surface whose pivot is still sheds only from its tip, however it swings and bellies" (
  strokes: [(i8, i8); 10],
  fluid: Fluid,
) {
  var foil = Foil(fluid, plate(0.0, 0.0)), angle = 0.0, depth = 0.0
  for (swing, fill) in strokes {
    for _ in 0..10 {
      angle += F64(swing) / 3000.0
      depth += (F64(fill) / 1000.0 - depth) * 0.2
      bound_spin = foil.wake.bound_spin
      foil.sweep(bellied(angle, depth), 0.01)
      if foil.wake.bound_spin != bound_spin and foil.wake.eddies.last() is some(newest) {
        expect newest.position.distance_to(foil.tip()) < 0.07
      }
    }
  }
}

test "a surface that goes backward sheds from its pivot, unless it's being swung" {
  is_swung = each(false, true)
  var foil = Foil(:water, plate(0.0, 0.3))
  foil.sweep(plate(-0.01, if is_swung { 0.33 } else { 0.3 }), 0.01)
  [eddy] = foil.wake.eddies else panic("there should be one eddy")
  expect eddy.position.distance_to(if is_swung { foil.tip() } else { foil.outline[0] }) < 0.07
}

// In a flat fluid, the momentum of vortices that balance goes by the sum of their moments.
fn moment(vortices: [Vortex], center: Vector) -> Vector {
  var total = Vector {}
  for vortex in vortices { total += (vortex.position - center) * vortex.circulation }
  total
}

data Pose { x: i8, angle: i8, depth: i8, circulations: [i8; 8] }

fn Pose.outline(self) -> List<Vector> {
  shape = bellied(F64(@angle) / 40.0, F64(@depth) / 1000.0)
  shape.map(point => point + Vector(F64(@x) / 100.0, 0.0))
}

fn Pose.bound(self) -> List<Vortex> { panel_vortices(@outline(), i => F64(@circulations[i])) }

test "a surface is pushed by just the momentum that it gives the fluid, in a step of any length" (
  before: Pose,
  after: Pose,
  is_tip_first: Bool,
) {
  seconds = each(0.01, 0.005)
  joints = joints_between(before.outline(), after.outline(), Wake(:air), seconds)
  var impulse = Vector {}
  for force in forces_per_density(joints, before.bound(), after.bound(), is_tip_first, seconds) {
    impulse += force * seconds
  }

  // The spin that's shed is left at the trailing edge, so it has no moment about that.
  edge = after.outline()[if is_tip_first { 0 } else { panel_count }]
  change = moment(after.bound(), edge) - moment(before.bound(), edge)
  expect impulse.distance_to(change.quarter_turned()) < 0.000001
}

test "the vortices that move the fluid balance too" (strokes: List<i8>, fluid: Fluid) {
  var foil = Foil(fluid, plate(0.0, 0.0)), angle = 0.0
  for stroke in strokes {
    angle += F64(stroke) / 2000.0
    foil.sweep(plate(0.0, angle), 0.01)
    expect foil.vortices().sum(vortex => vortex.circulation).abs() < 0.000001
  }
}

test "a pair of eddies that drifts into a still sail pops it, if it comes at the belly" {
  (side, pops) = each((1, 1), (-1, 0))
  outline = plate(0.0, 0.0).map(point => point * 2.4)
  var foil = Foil(:air, outline), sail = Cloth()

  // An ordinary stroke sheds about this much.
  foil.wake.shed(-40 * side, Vector(-1.9, 2.0 * F64(side)), 0.2)
  foil.wake.shed(40 * side, Vector(-0.5, 2.0 * F64(side)), 0.2)
  for _ in 0..200 {
    foil.sweep(outline, 0.01)
    sail.advance(
      foil.pushes.map(push => Load { share: -push.position.x / 2.4, force: push.force.y }),
      0.01,
    )
  }

  expect sail.pops == pops
}
