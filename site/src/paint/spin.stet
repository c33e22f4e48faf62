// Marks each eddy with its spin, and each surface with the spin that balances them.
import browser
import ../foil { Foil, panel_count }
import ../vector { Vector }
import ../wake { Fluid }
import ../wording { signed }
import ./shapes { Pen, disc, ring, write }

const ink = "#07222f"

pub fn paint_spin(pen: Pen, foil: Foil) {
  // The strongest go on top, and single units are plain dots.
  for eddy in foil.wake.eddies.sorted_by(one => one.spin.abs()) {
    color = if eddy.spin > 0 { "#ff9fb4" } else { "#7fd6ff" }
    if eddy.spin.abs() == 1 {
      paint_token(pen, eddy.fluid, eddy.position, 0.04, color, "")
    } else {
      radius = 0.11 + 0.028 * F64(eddy.spin.abs()).sqrt()
      paint_token(pen, eddy.fluid, eddy.position, radius, color, signed(eddy.spin))
    }
  }

  middle = foil.outline[panel_count / 2]
  paint_token(pen, foil.wake.fluid, middle, 0.3, "#fff", signed(foil.wake.bound_spin))
}

// Those in the air are solid, and those in the water are hollow.
fn paint_token(pen: Pen, fluid: Fluid, center: Vector, radius: F64, color: Str, label: Str) {
  (ground, figure) = if fluid == :air { (color, ink) } else { (ink, color) }
  disc(pen, center, radius, ground)
  ring(pen, center, radius, 0.02, color)
  if not label.is_empty() {
    write(pen, label, center, radius * (if label.char_count() > 2 { 0.7 } else { 1.0 }), figure)
  }
}
