// How a boat lies at one moment, which is all that its ghost needs.
import ./boat { Boat }
import ./vector { Vector, wrap_angle }

// The angles are a hull's and its spars'. The belly is how far the middle of the sail stands off
// from the boom.
pub data Pose {
  position: Vector = Vector {},
  heading: F64 = 0.0,
  boom: F64 = 0.0,
  rudder: F64 = 0.0,
  belly: F64 = 0.0,
}

pub fn Pose.of(boat: Boat) -> Pose {
  Pose {
    position: boat.hull.position,
    heading: boat.hull.heading,
    boom: boat.boom.angle,
    rudder: boat.rudder.angle,
    belly: boat.cloth.offset(0.5),
  }
}

// The pose that's this share of the way to another. The boom's angle jumps by a whole turn as it
// crosses the bow, so it goes the short way. A heading never jumps.
pub fn Pose.toward(self, other: Pose, share: F64) -> Pose {
  Pose {
    position: @position.toward(other.position, share),
    heading: @heading + (other.heading - @heading) * share,
    boom: wrap_angle(@boom + wrap_angle(other.boom - @boom) * share),
    rudder: @rudder + (other.rudder - @rudder) * share,
    belly: @belly + (other.belly - @belly) * share,
  }
}

// A pose's six numbers in whole thousandths, which are short to save.
pub type Mark = [Int; 6]

pub fn Pose.mark(self) -> Mark {
  [
    thousandths(@position.x), thousandths(@position.y), thousandths(@heading),
    thousandths(@boom), thousandths(@rudder), thousandths(@belly),
  ]
}

fn thousandths(number: F64) -> Int { (number * 1000.0).round().to_int_clamped() }

pub fn Pose.from_mark(mark: Mark) -> Pose {
  Pose {
    position: Vector(F64(mark[0]), F64(mark[1])) / 1000.0,
    heading: F64(mark[2]) / 1000.0,
    boom: F64(mark[3]) / 1000.0,
    rudder: F64(mark[4]) / 1000.0,
    belly: F64(mark[5]) / 1000.0,
  }
}
