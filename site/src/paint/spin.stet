// Marks each eddy or pile with its spin, and each surface with the spin that balances them.
import browser
import ../boat { Boat }
import ../tokens { Token, tokens_around }
import ../wording { signed }
import ./shapes { Pen, disc, ring, write }

const ink = "#07222f"

// In meters, from a pile's edge to its second ring.
const ring_inset = 0.035

pub fn paint_spin(pen: Pen, boat: Boat) {
  spec tokens = tokens_around(boat)
  claim paint_token.calls.size == tokens.size
  claim before paint_token(_, token) { identical(token, tokens[paint_token.calls.size]) }

  for token in tokens_around(boat) { paint_token(pen, token) }
}

// Those in the air are solid, and those in the water are hollow. A single unit is a plain dot.
fn paint_token(pen: Pen, token: Token) {
  claim write.calls.size == if token.eddies.size == 1 and token.spin.abs() == 1 { 0 } else { 1 }
  claim ring.calls.size == if token.eddies.size > 1 { 2 } else { 1 }
  claim before write(_, text, center, _, _) {
    text == signed(token.spin) and identical(center, token.position)
  }

  (radius, color) = (token.radius(), color_of(token))
  (ground, figure) = if token.fluid == :air { (color, ink) } else { (ink, color) }
  disc(pen, token.position, radius, ground)
  ring(pen, token.position, radius, 0.02, color)
  if token.is_dot() { return }
  if token.is_pile() {
    ring(pen, token.position, radius - ring_inset, 0.012, figure)
  }

  label = signed(token.spin)
  write(pen, label, token.position, label_height(token, label.char_count()), figure)
}

// A pile's number has to fit inside its second ring, however many digits it has.
fn label_height(token: Token, length: Int) -> F64 {
  if token.is_pile() {
    return (token.radius() - ring_inset) * 2.2 / F64(max(length, 2))
  }

  token.radius() * (if length > 2 { 0.7 } else { 1.0 })
}

fn color_of(token: Token) -> Str {
  if token.is_bound() { return "#fff" }
  if token.spin > 0 { "#ff9fb4" } else if token.spin < 0 { "#7fd6ff" } else { "#b4b4b4" }
}
