// How the page puts its figures into words.

pub fn signed(spin: Int) -> Text {
  if spin > 0 { "+{spin}" } else if spin < 0 { "−{-spin}" } else { "0" }
}

pub fn aim_text(degrees: Int) -> Text {
  match degrees {
    0 => "astern"
    180 | -180 => "over the bow"
    1..=179 => "{degrees}° starboard"
    else => "{-degrees}° port"
  }
}
