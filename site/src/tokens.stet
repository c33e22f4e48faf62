// What Show spin marks: a token for each eddy or pile of them, and one for the spin around the
// surface.
import ./boat { Boat }
import ./foil { Foil, panel_count }
import ./piles { is_number, overlap, pile_up }
import ./vector { Vector }
import ./wake { Eddy, Fluid, Wake }

// A token stands for its eddies. The surface's own has none.
pub data Token { fluid: Fluid, spin: Int, position: Vector, eddies: List<Eddy> = [] }

pub fn Token.is_bound(self) -> Bool { @eddies.is_empty() }
pub fn Token.is_dot(self) -> Bool { @eddies.size == 1 and @spin.abs() == 1 }
pub fn Token.is_pile(self) -> Bool { @eddies.size > 1 }

// A pile whose sum is less than 2 still needs room to write it.
pub fn Token.radius(self) -> F64 {
  if @is_bound() { return 0.3 }
  if @is_dot() { 0.04 } else { 0.11 + 0.028 * F64(max(@spin.abs(), 2)).sqrt() }
}

// It shows the exact sum of some eddies of its own fluid. One that's alone is shown where it lies,
// and a one-unit eddy is always alone.
pub spec fn is_faithful(token: Token) -> Bool {
  token.eddies.size >= 1
    and token.spin == token.eddies.sum(eddy => eddy.spin)
    and every eddy in token.eddies {
      eddy.fluid == token.fluid
        and if token.eddies.size == 1 {
          identical(token.position, eddy.position)
        } else {
          eddy.spin.abs() != 1
        }
    }
}

pub spec fn times_shown(eddy: Eddy, tokens: [Token]) -> Int {
  tokens.sum(token => token.eddies.count_of(eddy))
}

// Both fluids' tokens, in the order to draw them. No dot goes over a number, even the other
// fluid's.
pub fn tokens_around(boat: Boat) -> List<Token> {
  claim is_permutation(result, tokens_of(boat.air) + tokens_of(boat.water))
  claim every later in 0..result.size {
    every earlier in 0..later { result[earlier].is_dot() or not result[later].is_dot() }
  }

  tokens = tokens_of(boat.air) + tokens_of(boat.water)
  tokens.filter(token => token.is_dot()) + tokens.filter(token => not token.is_dot())
}

// One fluid's tokens, with the surface's own last.
pub fn tokens_of(foil: Foil) -> List<Token> {
  claim result.sum(token => token.spin) == 0
  claim identical(result[..result.size - 1], eddy_tokens(foil.wake))
  claim result.last() is some(last)
    and last.is_bound()
    and last.fluid == foil.wake.fluid
    and last.spin == foil.wake.bound_spin

  var tokens = eddy_tokens(foil.wake)
  tokens.push(Token {
    fluid: foil.wake.fluid,
    spin: foil.wake.bound_spin,
    position: foil.outline[panel_count / 2],
  })

  tokens
}

fn eddy_tokens(wake: Wake) -> List<Token> {
  claim every token in result { is_faithful(token) and token.fluid == wake.fluid }
  claim result.sum(token => token.spin) == wake.eddies.sum(eddy => eddy.spin)

  // Every eddy is shown exactly once, and no eddy's number is hidden by another's.
  claim every eddy: Eddy { times_shown(eddy, result) == wake.eddies.count_of(eddy) }
  claim every later in 0..result.size {
    every earlier in 0..later {
      result[earlier].is_dot() or not overlap(result[earlier], result[later])
    }
  }

  var dots = List<Token>(), numbers = List<Token>()
  for i, eddy in wake.eddies {
    invariant every dot in dots {
      dot.is_dot() and is_faithful(dot) and dot.fluid == wake.fluid
    }

    invariant every number in numbers { is_number(number, wake.fluid) }
    invariant dots.sum(dot => dot.spin) + numbers.sum(number => number.spin)
      == wake.eddies[..i].sum(done => done.spin)
    invariant every one: Eddy {
      times_shown(one, dots) + times_shown(one, numbers) == wake.eddies[..i].count_of(one)
    }

    token = Token { fluid: eddy.fluid, spin: eddy.spin, position: eddy.position, eddies: [eddy] }
    if token.is_dot() { dots.push(token) } else { numbers.push(token) }
  }

  dots + pile_up(numbers, wake.fluid)
}
