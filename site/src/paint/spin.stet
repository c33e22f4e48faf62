// Marks each eddy with its spin, and each surface with the spin that balances them.
import browser
import ../foil { Foil }
import ../tokens { Token, tokens_of }
import ../wording { signed }
import ./shapes { Pen, disc, ring, write }

const ink = "#07222f"

pub fn paint_spin(pen: Pen, foil: Foil) {
  spec tokens = tokens_of(foil)
  claim paint_token.calls.size == tokens.size
  claim before paint_token(_, token) { identical(token, tokens[paint_token.calls.size]) }

  for token in tokens_of(foil) { paint_token(pen, token) }
}

// Those in the air are solid, and those in the water are hollow. A single unit is a plain dot.
fn paint_token(pen: Pen, token: Token) {
  claim write.calls.size == if token.is_bound or token.spin.abs() != 1 { 1 } else { 0 }
  claim before write(_, text, center, _, _) {
    text == signed(token.spin) and identical(center, token.position)
  }

  (radius, color) = (radius_of(token), color_of(token))
  (ground, figure) = if token.fluid == :air { (color, ink) } else { (ink, color) }
  disc(pen, token.position, radius, ground)
  ring(pen, token.position, radius, 0.02, color)
  if is_dot(token) { return }
  label = signed(token.spin)
  height = radius * (if label.char_count() > 2 { 0.7 } else { 1.0 })
  write(pen, label, token.position, height, figure)
}

fn is_dot(token: Token) -> Bool { not token.is_bound and token.spin.abs() == 1 }

fn radius_of(token: Token) -> F64 {
  if token.is_bound { return 0.3 }
  if is_dot(token) { 0.04 } else { 0.11 + 0.028 * F64(token.spin.abs()).sqrt() }
}

fn color_of(token: Token) -> Str {
  if token.is_bound { "#fff" } else if token.spin > 0 { "#ff9fb4" } else { "#7fd6ff" }
}
