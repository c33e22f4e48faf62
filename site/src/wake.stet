// The books of spin. Only this file can change a Wake, so its claims hold for the whole page.
import ./vector { Vector }

// A step costs the square of the number of eddies, so each fluid has no more than this.
pub const max_eddies = 120

pub type Fluid = air | water

// Spin is counted in whole units, and is positive if it's clockwise. The core is the radius in
// meters over which that spin has spread.
pub data Eddy { fluid: Fluid, spin: Int, position: Vector, core: F64 }

// All the spin in one fluid: its eddies, oldest first, and what's bound around the surface that
// shed them.
pub type Wake {
  pub readonly fluid: Fluid,
  pub readonly eddies: List<Eddy> = [],
  pub readonly bound_spin: Int = 0,
}
  // The spin around the surface is exactly opposite to that of its eddies.
  claim @bound_spin + @eddies.sum(eddy => eddy.spin) == 0
  claim every eddy in @eddies { eddy.fluid == @fluid and eddy.spin != 0 }
  claim @eddies.size <= max_eddies

// These say what shedding does to a list of spins. Only claims use them.
spec fn spins(eddies: [Eddy]) -> [Int] { eddies.map(eddy => eddy.spin) }

spec fn unless_zero(spin: Int) -> [Int] {
  if spin == 0 { [] } else { [spin] }
}

spec fn after_shedding(before: [Int], spin: Int) -> [Int] {
  if before.size < max_eddies { return before + unless_zero(spin) }
  before[..max_eddies - 1] + unless_zero(before[max_eddies - 1] + spin)
}

pub fn Wake.new(fluid: Fluid) -> Wake {
  claim result.fluid == fluid and result.eddies.is_empty()

  Wake { fluid }
}

// This much spin has gone into the wake, and only a full wake's newest eddy may have changed.
pub spec fn is_shedding(before: [Eddy], after: [Eddy], spin: Int) -> Bool {
  kept = min(before.size, max_eddies - 1)
  spins(after) == after_shedding(spins(before), spin) and identical(after[..kept], before[..kept])
}

// Sheds an eddy, and leaves the opposite spin around the surface. If the wake is full, the spin
// goes to the newest eddy instead.
pub fn Wake.shed(edit self, spin: Int, position: Vector, core: F64) {
  claim @fluid == old @fluid and @bound_spin == old @bound_spin - spin
  claim is_shedding(old @eddies, @eddies, spin)
  claim if spin == 0 { identical(self, old self) }
  claim if spin != 0 and old @eddies.size < max_eddies {
    identical(@eddies, old @eddies + [Eddy { fluid: @fluid, spin, position, core }])
  }

  if spin == 0 { return }
  var eddy = Eddy { fluid: @fluid, spin, position, core }
  if @eddies.size == max_eddies {
    eddy = @eddies.remove(max_eddies - 1)
    eddy.spin += spin
  }

  if eddy.spin != 0 { @eddies.push(eddy) }
  @bound_spin -= spin
}

pub fn Wake.move(edit self, index: Int, position: Vector, core: F64) {
  require 0 <= index < @eddies.size
  claim @fluid == old @fluid and @bound_spin == old @bound_spin
  claim @eddies.size == old @eddies.size
  claim every i, eddy in old @eddies {
    identical(@eddies[i], if i == index { Eddy { ..eddy, position, core } } else { eddy })
  }

  @eddies[index] = Eddy { ..@eddies[index], position, core }
}

// The older eddy has the spin of both, unless that's 0 and it's gone. The newer is gone, and the
// rest are just as they were, in the same order.
pub spec fn is_merge(before: [Eddy], after: [Eddy], older: Int, newer: Int) -> Bool {
  require 0 <= older < newer < before.size

  rest = before[older + 1..newer] + before[newer + 1..]
  sum = before[older].spin + before[newer].spin
  if sum == 0 { return identical(after, before[..older] + rest) }
  after.size == before.size - 1
    and after[older].spin == sum
    and identical(after, before[..older] + [after[older]] + rest)
}

// Makes one eddy of two. If their spins cancel, both are gone.
pub fn Wake.merge(edit self, older: Int, newer: Int) {
  require 0 <= older < newer < @eddies.size
  claim is_merge(old @eddies, @eddies, older, newer)
  claim @eddies.sum(eddy => eddy.spin) == old @eddies.sum(eddy => eddy.spin)
  claim @fluid == old @fluid and @bound_spin == old @bound_spin

  both = merged(@eddies[older], @eddies[newer])
  _ = @eddies.remove(newer)
  if both.spin == 0 { _ = @eddies.remove(older) } else { @eddies[older] = both }
}

// The merged eddy lies nearer to the stronger of the two.
fn merged(a: Eddy, b: Eddy) -> Eddy {
  proved require a.fluid == b.fluid
  claim result.fluid == a.fluid and result.spin == a.spin + b.spin

  share = F64(b.spin).abs() / (F64(a.spin).abs() + F64(b.spin).abs())
  Eddy {
    fluid: a.fluid,
    spin: a.spin + b.spin,
    position: a.position.toward(b.position, share),
    core: a.core + (b.core - a.core) * share,
  }
}

// The three figures that the page shows for a fluid.
pub data Ledger { clockwise: Int, counterclockwise: Int, bound: Int }

pub fn Wake.ledger(self) -> Ledger {
  claim result.clockwise + result.counterclockwise + result.bound == 0
  claim result.clockwise == @eddies.sum(eddy => max(eddy.spin, 0))
  claim result.bound == @bound_spin

  var clockwise = 0, counterclockwise = 0
  for i, eddy in @eddies {
    invariant clockwise + counterclockwise == @eddies[..i].sum(counted => counted.spin)

    if eddy.spin > 0 { clockwise += eddy.spin } else { counterclockwise += eddy.spin }
  }

  Ledger { clockwise, counterclockwise, bound: @bound_spin }
}
