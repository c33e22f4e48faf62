import random
import ./boat { Boat }
import ./foil { Foil, plate_among }
import ./heaps { heaps_of }
import ./helm { Helm }
import ./scene { Scene }
import ./spar { Part }
import ./tokens { tokens_around, tokens_of }
import ./wake { Fluid, max_eddies }
import ./wording { signed }

fn described(token: Token) -> Text {
  kind = if token.is_dot() { "dot" } else if token.is_pile() { "ringed" } else { "plain" }
  "{kind} {signed(token.spin)} at {token.position.x.to_fixed(3)} {token.position.y.to_fixed(3)}"
}

// The tokens for eddies with these spins, x and y, which have to be the same in both fluids.
fn shown(eddies: [(Int, F64, F64)]) -> List<Text> {
  [air, water] = Fluid.all.map(fluid => {
    tokens = tokens_of(plate_among(fluid, eddies))
    expect tokens.all(token => token.fluid == fluid)
    tokens.filter(token => not token.is_bound()).map(described)
  }) else panic("there are two fluids")

  expect air == water
  water
}

expect shown([]).is_empty()

test "two eddies are a pile while their discs overlap, and no longer" {
  expect shown([(2, 0.0, 0.0), (2, 0.29, 0.0)]) == ["ringed +4 at 0.145 0.000"]
  expect shown([(2, 0.0, 0.0), (2, 0.31, 0.0)])
    == ["plain +2 at 0.000 0.000", "plain +2 at 0.310 0.000"]
}

test "a pile lies nearer to the stronger eddy, whichever way each one spins" {
  expect shown([(30, 0.0, 0.0), (10, 0.2, 0.0)]) == ["ringed +40 at 0.050 0.000"]
  expect shown([(30, 0.0, 0.0), (-10, 0.2, 0.0)]) == ["ringed +20 at 0.050 0.000"]
}

test "a sum of 0 or 1 is written out, at the size of a 2" {
  expect shown([(7, 0.0, 0.0), (-7, 0.1, 0.0)]) == ["ringed 0 at 0.050 0.000"]
  expect shown([(5, 0.0, 0.0), (-4, 0.09, 0.0)]) == ["ringed +1 at 0.040 0.000"]
  pile = tokens_of(plate_among(:water, [(5, 0.0, 0.0), (each(-4, -5, -6), 0.0, 0.0)]))[0]
  expect pile.radius().is_near(0.1496, 0.0001)
}

test "a pile that comes to 0 or 1 can still merge, and counts by all of its eddies" {
  expect shown([(7, 0.0, 0.0), (-7, 0.0, 0.0), (2, 0.288, 0.0)]) == ["ringed +2 at 0.036 0.000"]
  expect shown([(5, 0.0, 0.0), (-4, 0.0, 0.0), (3, 0.3, 0.0)]) == ["ringed +4 at 0.075 0.000"]
}

test "a pile takes in an eddy that none of its own overlapped" {
  expect shown([(16, 0.0, 0.0), (4, 0.05, 0.41)]).size == 2
  expect shown([(16, 0.0, 0.0), (16, 0.1, 0.0), (4, 0.05, 0.41)]) == ["ringed +36 at 0.050 0.046"]
}

test "the closest pair goes first, and of two that tie it's the older" {
  expect shown([(2, 0.0, 0.0), (2, 0.28, 0.0), (2, 0.54, 0.0)])
    == ["plain +2 at 0.000 0.000", "ringed +4 at 0.410 0.000"]
  expect shown([(2, 0.0, 0.0), (2, 0.25, 0.0), (2, 0.5, 0.0)])
    == ["ringed +4 at 0.125 0.000", "plain +2 at 0.500 0.000"]
}

test "dots join no pile, and go under the numbers" {
  expect shown([(9, 0.0, 0.0), (1, 0.2, 0.0), (1, 0.22, 0.0)])
    == ["dot +1 at 0.200 0.000", "dot +1 at 0.220 0.000", "plain +9 at 0.000 0.000"]
  expect shown([(7, 0.0, 0.0), (-7, 0.0, 0.0), (-1, 0.0, 0.0)])
    == ["dot −1 at 0.000 0.000", "ringed 0 at 0.000 0.000"]
}

test "the surface's own token joins no pile" {
  tokens = tokens_of(plate_among(each(Fluid.air, Fluid.water), [(9, 0.1, 0.0)]))
  expect tokens.map(described) == ["plain +9 at 0.100 0.000", "plain −9 at 0.000 0.000"]
  expect tokens[1].is_bound() and tokens[1].radius() == 0.3
}

fn expect_as_modeled(foil: Foil) {
  tokens = tokens_of(foil).filter(token => not token.is_bound())
  heaps = heaps_of(foil.wake.eddies).sorted_by(heap => not heap.is_dot())
  expect tokens.map(token => (token.spin, token.eddies))
    == heaps.map(heap => (heap.spin(), heap.eddies))
  for i, heap in heaps {
    expect tokens[i].position.distance_to(heap.place()) < 1e-9
    expect tokens[i].radius().is_near(heap.radius(), 1e-9)
  }
}

test "scattered eddies pile up as the model's do, from a few to a full wake" {
  set_time_limit(120s)
  var rng = random.new(each(0..10))
  (count, width) = each((5, 0.6), (30, 2.0), (max_eddies, 0.5), (max_eddies, 4.0))
  eddies = List.filled_by(count, _ => {
    strength = 1 + rng.below(if rng.below(4) == 0 { 60 } else { 4 })
    (strength * (2 * rng.below(2) - 1), width * rng.float(), width * rng.float())
  })

  expect_as_modeled(plate_among(:water, eddies))
}

// The boat after each of ten seconds with both tempos at 150.
fn brisk_boats() -> List<Boat> {
  var scene = Scene(Vector(400.0, 500.0)), helm = Helm(true), boats = List<Boat>()
  for part in Part.all { helm.rhythm(part).tempo = 150 }
  for _ in 0..10 {
    for _ in 0..20 { _ = scene.advance(edit helm, 0.05) }
    boats.push(scene.boat)
  }

  boats
}

test "the eddies of the fastest tempos pile up as the model's do" {
  set_time_limit(120s)
  for boat in brisk_boats() {
    for part in Part.all { expect_as_modeled(boat.foil(part)) }
  }
}

fn covers(a: Token, b: Token) -> Bool {
  a.position.distance_to(b.position) < a.radius() + b.radius()
}

test "the air and the water share no pile, and the dots of each go under the numbers of both" {
  set_time_limit(120s)
  var crossings = Set<(Bool, Bool)>()
  for boat in brisk_boats() {
    tokens = tokens_around(boat)
    for i, upper in tokens {
      expect upper.eddies.all(eddy => eddy.fluid == upper.fluid)
      for lower in tokens[..i] {
        if lower.fluid == upper.fluid or not covers(lower, upper) { continue }
        if lower.is_bound() or upper.is_bound() { continue }
        crossings.add((lower.is_dot(), upper.is_dot()))
      }
    }
  }

  expect crossings.has((false, false)) and crossings.has((true, false))
  expect not crossings.has((false, true))
}

// On a coarse grid, many eddies lie in the same place or are equally far apart.
test "whatever the ties, no eddy is lost and no numbers overlap" (eddies: List<(i8, u8, u8)>) {
  foil =
    plate_among(:air, eddies.map(((spin, x, y)) => (Int(spin), F64(x % 8) / 8.0, F64(y % 8) / 8.0)))
  tokens = tokens_of(foil).filter(token => not token.is_bound())
  expect tokens.sum(token => token.eddies.size) == foil.wake.eddies.size
  numbers = tokens.filter(token => not token.is_dot())
  for i, a in numbers {
    expect a.spin == a.eddies.sum(eddy => eddy.spin)
    for b in numbers[..i] { expect not covers(a, b) }
  }
}
