// The pollen and the mist.
import browser
import ../mist { Mist, Wisp }
import ../pollen { Grain, Pollen }
import ./shapes { Pen, stroke }

// A wisp that has been pulled this many meters apart is drawn as torn.
const torn_gap = 0.45

pub fn paint_pollen(pen: Pen, pollen: Pollen) {
  // Many short paths are quicker to stroke than one long one.
  for grains in pollen.grains.chunks(100) {
    pen.begin_path()
    for grain in grains { add_trail(pen, grain) }
    stroke(pen, hairline(pen), "rgb(255 205 80 / 0.42)")
  }

  pen.fill_style = "rgb(255 221 115 / 0.85)"
  for grain in pollen.grains {
    size = grain.shown_size()
    pen.fill_rect(
      grain.speck.position.x - size / 2.0,
      grain.speck.position.y - size / 2.0,
      size,
      size,
    )
  }
}

fn add_trail(pen: Pen, grain: Grain) {
  head = grain.speck.position
  if head.distance_to(grain.trail_end) < 0.05 { return }
  pen.move_to(head.x, head.y)
  pen.quadratic_curve_to(
    grain.trail_bend.x, grain.trail_bend.y, grain.trail_end.x, grain.trail_end.y,
  )
}

// Browsers have a much faster way to draw a line that's no wider than a pixel.
fn hairline(pen: Pen) -> F64 { 0.99 / pen.get_transform().a }

// The body of the mist. It's painted on a tiny canvas, which blurs it when that's enlarged.
pub fn paint_haze(pen: Pen, mist: Mist) {
  paint_wisps(pen, mist, () => {
    stroke(pen, 0.75, "rgb(215 228 255 / 0.07)")
    stroke(pen, 0.25, "rgb(228 236 255 / 0.24)")
  })
}

pub fn paint_threads(pen: Pen, mist: Mist) {
  width = hairline(pen)
  paint_wisps(pen, mist, () => stroke(pen, width, "rgb(240 246 255 / 0.6)"))
}

fn paint_wisps(pen: Pen, mist: Mist, finish: fn()) {
  pen.save()
  for wisp in mist.wisps {
    trace_wisp(pen, wisp)
    finish()
  }

  trace_wisp(pen, mist.ribbon)
  finish()
  pen.restore()
}

fn trace_wisp(pen: Pen, wisp: Wisp) {
  pen.global_alpha = wisp.opacity()
  pen.line_cap = if wisp.is_ribbon { :butt } else { :round }
  pen.begin_path()
  for i, speck in wisp.specks {
    point = speck.position
    is_joined = i > 0 and point.distance_to(wisp.specks[i - 1].position) < torn_gap
    if is_joined { pen.line_to(point.x, point.y) } else { pen.move_to(point.x, point.y) }
  }
}
