// The dinghy: a hull, a sail in the air and a rudder in the water.
import ./cloth { Cloth, Load }
import ./foil { Foil, Push, is_step, panel_count }
import ./hull { Hull }
import ./spar { Part, Spar }
import ./vector { Vector }
import ./wake { Fluid }

// The cloth needs steps at least this short, in seconds.
pub const longest_step = 0.01

pub type Boat {
  pub readonly hull: Hull,
  pub readonly boom: Spar,
  pub readonly rudder: Spar,
  pub readonly cloth: Cloth,
  pub readonly air: Foil,
  pub readonly water: Foil,
}
  // Eddies merge only within a wake, so those of the air and the water never meet.
  claim @air.wake.fluid == :air and @water.wake.fluid == :water

pub fn Boat.new(hull: Hull) -> Boat {
  boom = Spar { part: :sail }
  rudder = Spar { part: :rudder }
  sail = Cloth()
  air = Foil(:air, sail_outline(hull, boom, sail))
  Boat { hull, boom, rudder, cloth: sail, air, water: Foil(:water, blade_outline(hull, rudder)) }
}

pub fn Boat.spar(self, part: Part) -> Spar {
  if part == :sail { @boom } else { @rudder }
}

pub fn Boat.foil(self, part: Part) -> read Foil {
  claim result.wake.fluid == if part == :sail { Fluid.air } else { Fluid.water }

  if part == :sail { @air } else { @water }
}

// Pulls the boom and the rudder toward these angles for one short step.
pub fn Boat.step(edit self, sail_angle: F64, rudder_angle: F64, seconds: F64) {
  claim is_step(old @air, @air, seconds) and is_step(old @water, @water, seconds)

  // Everything moves before the sweeps, which take a surface's speed from how far it has gone in
  // this step. Motion left over from a long step would look like a violent jerk in a short one.
  across = @boom.along().quarter_turned().turned(@hull.heading)
  @cloth.advance(loads_of(@air.pushes, across), seconds)
  @boom.swing_toward(sail_angle, seconds)
  @rudder.swing_toward(rudder_angle, seconds)
  @hull.glide(seconds)

  @air.sweep(sail_outline(@hull, @boom, @cloth), seconds)
  @water.sweep(blade_outline(@hull, @rudder), seconds)
  for push in @air.pushes + @water.pushes { @hull.push(push.position, push.force * seconds) }
}

fn loads_of(pushes: [Push], across: Vector) -> List<Load> {
  List.filled_by(pushes.size, i => Load {
    share: (F64(i) + 0.5) / F64(pushes.size),
    force: pushes[i].force.dot(across),
  })
}

// A point of the sail in the boat's frame, at a share of the way from the mast.
pub fn sail_point(boom: Spar, sail: Cloth, share: F64) -> Vector {
  boom.point(share) + boom.along().quarter_turned() * sail.offset(share)
}

fn sail_outline(hull: Hull, boom: Spar, sail: Cloth) -> List<Vector> {
  outline(share => hull.to_world(sail_point(boom, sail, share)))
}

fn blade_outline(hull: Hull, rudder: Spar) -> List<Vector> {
  outline(share => hull.to_world(rudder.point(share)))
}

fn outline(point_at: fn(F64) -> Vector) -> List<Vector> {
  List.filled_by(panel_count + 1, i => point_at(F64(i) / F64(panel_count)))
}
