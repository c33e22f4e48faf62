// Far from the surface that shed them, eddies that are close together act as one, so they merge.
import ./vector { Vector }
import ./wake { Eddy, Wake, is_merge, max_eddies }

// In meters from the edge at the tip of the surface.
const merging_distance = 0.6

// With this many eddies, the closest distant pair merges however far apart it is.
const crowded = max_eddies - 20

// A faded eddy can be wider than the bay, and would swallow each new whirl as it left the surface.
// So one that's more than this many times as wide as another counts as endlessly far from it.
const widest_ratio = 4.0

// An old eddy counts too, once most of its spin has spread that far.
fn is_distant(eddy: Eddy, edge: Vector) -> Bool {
  eddy.position.distance_to(edge).hypot(eddy.core) > merging_distance
}

// Either nothing has changed, or two distant eddies have merged and nothing else has.
spec fn is_distant_merge_or_same(before: [Eddy], after: [Eddy], edge: Vector) -> Bool {
  identical(after, before) or any newer in 0..before.size {
    any older in 0..newer {
      is_distant(before[older], edge)
        and is_distant(before[newer], edge)
        and is_merge(before, after, older, newer)
    }
  }
}

spec fn has_distant_pair(eddies: [Eddy], edge: Vector) -> Bool {
  any newer in 0..eddies.size {
    any older in 0..newer {
      is_distant(eddies[older], edge) and is_distant(eddies[newer], edge)
    }
  }
}

// One step's merging, which a crowded wake can't skip.
pub spec fn is_merging(before: [Eddy], after: [Eddy], edge: Vector) -> Bool {
  must_merge = before.size >= crowded and has_distant_pair(before, edge)
  is_distant_merge_or_same(before, after, edge) and (after.size < before.size or not must_merge)
}

// Merges the pair of distant eddies that's most ready to, if any is.
pub fn merge_distant(edit wake: Wake, edge: Vector) {
  claim wake.eddies.sum(eddy => eddy.spin) == old wake.eddies.sum(eddy => eddy.spin)
  claim wake.fluid == old wake.fluid
  claim is_merging(old wake.eddies, wake.eddies, edge)

  // No eddy is lost or changed while it's still near the tip.
  claim every eddy in old wake.eddies {
    is_distant(eddy, edge) or any kept in wake.eddies { identical(kept, eddy) }
  }

  Pair { older, newer, gap } = closest_distant_pair(wake.eddies, edge) else return
  if gap < 1.0 or wake.eddies.size >= crowded { wake.merge(older, newer) }
}

// A pair's gap is their distance over the sum of their reaches, squared.
data Pair { older: Int, newer: Int, gap: F64 }

fn closest_distant_pair(eddies: [Eddy], edge: Vector) -> Pair? {
  claim (result is not none) == has_distant_pair(eddies, edge)
  claim if result is some(pair) {
    0 <= pair.older < pair.newer < eddies.size
      and is_distant(eddies[pair.older], edge)
      and is_distant(eddies[pair.newer], edge)
  }

  reaches = eddies.map(eddy => reach(eddy, edge))
  var closest: Pair? = none
  for newer, b in eddies {
    invariant closest is not none or not has_distant_pair(eddies[..newer], edge)

    if not is_distant(b, edge) { continue }
    for older, a in eddies[..newer] {
      invariant closest is not none
        or every passed in eddies[..older] { not is_distant(passed, edge) }

      apart = a.position - b.position
      both = reaches[older] + reaches[newer]
      gap = if are_alike(a, b) { apart.dot(apart) / (both * both) } else { F64.infinity() }
      if closest is some(pair) and gap >= pair.gap { continue }
      if is_distant(a, edge) { closest = Pair { older, newer, gap } }
    }
  }

  closest
}

fn are_alike(a: Eddy, b: Eddy) -> Bool { max(a.core, b.core) <= widest_ratio * min(a.core, b.core) }

// Detail matters less in an eddy that has spread out or been left behind.
fn reach(eddy: Eddy, edge: Vector) -> F64 {
  0.4 * eddy.core + 0.02 * eddy.position.distance_to(edge)
}
