// What Show spin marks: a token for each eddy or pile of them, and one for the spin around the
// surface.
import ./boat { Boat }
import ./foil { Foil, panel_count }
import ./piles { pile_up }
import ./vector { Vector }
import ./wake { Eddy, Fluid }

// A token stands for its eddies. The surface's own has none.
pub data Token { fluid: Fluid, spin: Int, position: Vector, eddies: List<Eddy> = [] }

pub fn Token.is_bound(self) -> Bool { @eddies.is_empty() }
pub fn Token.is_dot(self) -> Bool { @eddies.size == 1 and @spin.abs() == 1 }
pub fn Token.is_pile(self) -> Bool { @eddies.size > 1 }

// A pile whose sum is less than 2 still needs room to write it.
pub fn Token.radius(self) -> F64 {
  if @is_bound() { return 0.3 }
  if @is_dot() { 0.04 } else { 0.11 + 0.028 * F64(max(@spin.abs(), 2)).sqrt() }
}

// Both fluids' tokens, in the order to draw them. No dot goes over a number, even the other
// fluid's.
pub fn tokens_around(boat: Boat) -> List<Token> {
  tokens = tokens_of(boat.air) + tokens_of(boat.water)
  tokens.filter(token => token.is_dot()) + tokens.filter(token => not token.is_dot())
}

// One fluid's dots, then its numbers, and the surface's own token last.
pub fn tokens_of(foil: Foil) -> List<Token> {
  spec fluid = foil.wake.fluid
  spec eddies = foil.wake.eddies
  claim result.sum(token => token.spin) == 0
  claim is_permutation(result.flat_map(token => token.eddies), eddies)

  claim result.last() is some(last)
    and last.is_bound()
    and last.fluid == fluid
    and last.spin == foil.wake.bound_spin

  singles = foil.wake.eddies.map(eddy_token)
  bound = Token {
    fluid: foil.wake.fluid,
    spin: foil.wake.bound_spin,
    position: foil.outline[panel_count / 2],
  }

  singles.filter(token => token.is_dot())
    + pile_up(singles.filter(token => not token.is_dot()))
    + [bound]
}

fn eddy_token(eddy: Eddy) -> Token {
  Token { fluid: eddy.fluid, spin: eddy.spin, position: eddy.position, eddies: [eddy] }
}
