// A slow, plain model of Show spin's piles, which shares no code with the page.
import ./vector { Vector }
import ./wake { Eddy }

// The eddies that one token shows.
pub data Heap { eddies: List<Eddy> }

pub fn Heap.spin(self) -> Int { @eddies.sum(eddy => eddy.spin) }
pub fn Heap.is_dot(self) -> Bool { @eddies.size == 1 and @spin().abs() == 1 }

pub fn Heap.place(self) -> Vector {
  var moment = Vector {}
  for eddy in @eddies { moment += eddy.position * F64(eddy.spin.abs()) }
  moment / F64(@eddies.sum(eddy => eddy.spin.abs()))
}

pub fn Heap.radius(self) -> F64 {
  if @is_dot() { return 0.04 }
  0.11 + 0.028 * (if @spin() is -1..=1 { 2.0 } else { F64(@spin().abs()) }).sqrt()
}

pub fn heaps_of(eddies: [Eddy]) -> List<Heap> {
  var heaps = eddies.map(eddy => Heap { eddies: [eddy] })
  loop {
    (_, i, j) = overlaps(heaps).min_by(overlap => overlap.0) else return heaps
    later = heaps.remove(j)
    heaps[i].eddies.extend(later.eddies)
  }
}

// Each is a distance, and the two heaps that are that far apart.
fn overlaps(heaps: [Heap]) -> List<(F64, Int, Int)> {
  (places, radii) = (heaps.map(heap => heap.place()), heaps.map(heap => heap.radius()))
  var found = List<(F64, Int, Int)>()
  for j in 0..heaps.size {
    for i in 0..j {
      if heaps[i].is_dot() or heaps[j].is_dot() { continue }
      distance = places[i].distance_to(places[j])
      if distance < radii[i] + radii[j] { found.push((distance, i, j)) }
    }
  }

  found
}
