// Far from the surface that shed them, eddies that are close together act as one, so they merge.
import ./vector { Vector }
import ./wake { Eddy, Wake, max_eddies }

// In meters from the edge at the tip of the surface.
const merging_distance = 0.6

// With this many eddies, the closest distant pair merges however far apart it is.
const crowded = max_eddies - 20

// An old eddy counts too, once most of its spin has spread that far.
fn is_distant(eddy: Eddy, edge: Vector) -> Bool {
  eddy.position.distance_to(edge).hypot(eddy.core) > merging_distance
}

// Merges the pair of distant eddies that's most ready to, if any is.
pub fn merge_distant(edit wake: Wake, edge: Vector) {
  claim wake.eddies.sum(eddy => eddy.spin) == old wake.eddies.sum(eddy => eddy.spin)
  claim wake.fluid == old wake.fluid

  // No eddy is lost or changed while it's still beside the surface.
  claim every eddy in old wake.eddies {
    is_distant(eddy, edge) or any kept in wake.eddies { identical(kept, eddy) }
  }

  widest_gap = if wake.eddies.size < crowded { 1.0 } else { F64.infinity() }
  (older, newer) = closest_distant_pair(wake.eddies, edge, widest_gap) else return
  wake.merge(older, newer)
}

// A pair's gap is their distance over the sum of their reaches, squared.
fn closest_distant_pair(eddies: [Eddy], edge: Vector, widest_gap: F64) -> (Int, Int)? {
  claim if result is some((older, newer)) {
    0 <= older < newer < eddies.size
      and is_distant(eddies[older], edge)
      and is_distant(eddies[newer], edge)
  }

  reaches = eddies.map(eddy => reach(eddy, edge))
  var closest: (Int, Int)? = none, least_gap = widest_gap
  for j, b in eddies {
    if not is_distant(b, edge) { continue }
    for i, a in eddies[..j] {
      apart = a.position - b.position
      both = reaches[i] + reaches[j]
      gap = apart.dot(apart) / (both * both)
      if gap < least_gap and is_distant(a, edge) {
        closest = (i, j)
        least_gap = gap
      }
    }
  }

  closest
}

// Detail matters less in an eddy that has spread out or been left behind.
fn reach(eddy: Eddy, edge: Vector) -> F64 {
  0.4 * eddy.core + 0.02 * eddy.position.distance_to(edge)
}
