// How a boat lies at one moment, which is all that its ghost needs.
import ./boat { Boat }
import ./vector { Vector }

// The angles are a hull's and its spars'. The belly is how far the middle of the sail stands off
// from the boom.
pub data Pose {
  position: Vector = Vector {},
  heading: F64 = 0.0,
  boom: F64 = 0.0,
  rudder: F64 = 0.0,
  belly: F64 = 0.0,
}

pub fn Pose.of(boat: Boat) -> Pose {
  Pose {
    position: boat.hull.position,
    heading: boat.hull.heading,
    boom: boat.boom.angle,
    rudder: boat.rudder.angle,
    belly: boat.cloth.offset(0.5),
  }
}
