// Numbered tokens that overlap are shown as one pile. The eddies themselves stay as they are.
import ./tokens { Token, is_faithful, times_shown }
import ./vector { Vector }
import ./wake { Eddy, Fluid }

pub spec fn overlap(a: Token, b: Token) -> Bool { disc_of(a).overlaps(disc_of(b)) }

pub spec fn is_number(token: Token, fluid: Fluid) -> Bool {
  is_faithful(token) and not token.is_dot() and token.fluid == fluid
}

// Merges the closest pair that overlaps, until none does.
pub fn pile_up(take tokens: List<Token>, fluid: Fluid) -> List<Token> {
  proved require every token in tokens { is_number(token, fluid) }
  claim every token in result { is_number(token, fluid) }
  claim result.sum(token => token.spin) == old tokens.sum(token => token.spin)
  claim every eddy: Eddy { times_shown(eddy, result) == times_shown(eddy, old tokens) }
  claim every later in 0..result.size {
    every earlier in 0..later { not overlap(result[earlier], result[later]) }
  }

  // A token that overlaps no other is left alone.
  claim before pile_of(a, b, _) { overlap(a, b) }

  var discs = tokens.map(disc_of)
  loop {
    invariant identical(discs, tokens.map(disc_of))
    invariant every token in tokens { is_number(token, fluid) }
    invariant tokens.sum(token => token.spin) == old tokens.sum(token => token.spin)
    invariant every eddy: Eddy { times_shown(eddy, tokens) == times_shown(eddy, old tokens) }

    Pair { first, second, .. } = closest_overlap(discs) else break
    other = tokens.remove(second)
    _ = discs.remove(second)
    tokens[first] = pile_of(tokens[first], other, fluid)
    discs[first] = disc_of(tokens[first])
  }

  prove every later in 0..discs.size {
    every earlier in 0..later { not discs[earlier].overlaps(discs[later]) }
  }

  prove every i in 0..tokens.size { identical(discs[i], disc_of(tokens[i])) }
  tokens
}

// A pile lies at the average place of its eddies, where each counts by its strength.
fn pile_of(a: Token, b: Token, fluid: Fluid) -> Token {
  (weight_a, weight_b) = (weight_of(a), weight_of(b))
  position = a.position.toward(b.position, F64(weight_b) / F64(weight_a + weight_b))
  Token { fluid, spin: a.spin + b.spin, position, eddies: a.eddies + b.eddies }
}

fn weight_of(token: Token) -> Int { token.eddies.sum(eddy => eddy.spin.abs()) }

// Every pair is compared after each merge, so a token's radius is worked out just once.
data Disc { center: Vector, radius: F64 }

fn disc_of(token: Token) -> Disc { Disc { center: token.position, radius: token.radius() } }

// The distance between their centers, squared.
fn Disc.gap_to(self, other: Disc) -> F64 {
  apart = @center - other.center
  apart.dot(apart)
}

fn Disc.overlaps(self, other: Disc) -> Bool {
  both = @radius + other.radius
  @gap_to(other) < both * both
}

data Pair { first: Int, second: Int, gap: F64 }

spec fn is_no_closer(a: Disc, b: Disc, closest: Pair?) -> Bool {
  if a.overlaps(b) { closest is some(pair) and pair.gap <= a.gap_to(b) }
}

// Of pairs that are equally close, it's the one that comes first.
fn closest_overlap(discs: [Disc]) -> Pair? {
  claim if result is some(pair) {
    0 <= pair.first < pair.second < discs.size
      and discs[pair.first].overlaps(discs[pair.second])
      and pair.gap == discs[pair.first].gap_to(discs[pair.second])
  }

  claim every later in 0..discs.size {
    every earlier in 0..later { is_no_closer(discs[earlier], discs[later], result) }
  }

  var closest: Pair? = none
  for second, b in discs {
    for first, a in discs[..second] {
      invariant every later in 0..second {
        every earlier in 0..later { is_no_closer(discs[earlier], discs[later], closest) }
      }

      if not a.overlaps(b) { continue }
      gap = a.gap_to(b)
      if closest is some(pair) and gap >= pair.gap { continue }
      closest = Pair { first, second, gap }
    }
  }

  closest
}
