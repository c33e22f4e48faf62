// What Show spin marks: a token for each eddy, and one for the spin around the surface.
import ./foil { Foil, panel_count }
import ./vector { Vector }
import ./wake { Eddy, Fluid }

pub data Token { fluid: Fluid, spin: Int, position: Vector, is_bound: Bool = false }

// They're in the order to draw them, so the strongest eddies go on top, and the surface's last.
pub fn tokens_of(foil: Foil) -> List<Token> {
  spec fluid = foil.wake.fluid
  spec eddies = foil.wake.eddies
  claim result.size == eddies.size + 1 and result.sum(token => token.spin) == 0
  claim is_permutation(result[..eddies.size], eddies.map(eddy => Token {
    fluid,
    spin: eddy.spin,
    position: eddy.position,
  }))

  claim result.last() is some(last)
    and last.is_bound
    and last.fluid == fluid
    and last.spin == foil.wake.bound_spin

  var tokens = foil.wake.eddies.map(eddy_token)
  tokens.sort_by(token => token.spin.abs())
  tokens.push(Token {
    fluid: foil.wake.fluid,
    spin: foil.wake.bound_spin,
    position: foil.outline[panel_count / 2],
    is_bound: true,
  })

  tokens
}

fn eddy_token(eddy: Eddy) -> Token {
  Token { fluid: eddy.fluid, spin: eddy.spin, position: eddy.position }
}
