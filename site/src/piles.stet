// Numbered tokens that overlap are shown as one pile. The eddies themselves stay as they are.
import ./tokens { Token }
import ./vector { Vector }

// Merges the closest pair that overlaps, until none does. The tokens are all of one fluid.
pub fn pile_up(take tokens: List<Token>) -> List<Token> {
  var discs = tokens.map(disc_of)
  loop {
    Pair { first, second, .. } = closest_overlap(discs) else return tokens
    other = tokens.remove(second)
    _ = discs.remove(second)
    tokens[first] = pile_of(tokens[first], other)
    discs[first] = disc_of(tokens[first])
  }
}

// A pile lies at the average place of its eddies, where each counts by its strength.
fn pile_of(a: Token, b: Token) -> Token {
  eddies = a.eddies + b.eddies
  (weight_a, weight_b) = (weight_of(a), weight_of(b))
  position = a.position.toward(b.position, F64(weight_b) / F64(weight_a + weight_b))
  Token { fluid: a.fluid, spin: a.spin + b.spin, position, eddies }
}

fn weight_of(token: Token) -> Int { token.eddies.sum(eddy => eddy.spin.abs()) }

// Every pair is compared after each merge, so a token's radius is worked out just once.
data Disc { center: Vector, radius: F64 }

fn disc_of(token: Token) -> Disc { Disc { center: token.position, radius: token.radius() } }

// A pair's gap is the distance between their centers, squared.
data Pair { first: Int, second: Int, gap: F64 }

// Of pairs that are equally close, it's the one that comes first.
fn closest_overlap(discs: [Disc]) -> Pair? {
  var closest: Pair? = none
  for second, b in discs {
    for first, a in discs[..second] {
      apart = a.center - b.center
      gap = apart.dot(apart)
      both = a.radius + b.radius
      if not (gap < both * both) { continue }
      if closest is some(pair) and gap >= pair.gap { continue }
      closest = Pair { first, second, gap }
    }
  }

  closest
}
