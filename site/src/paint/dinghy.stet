// The boat and its sailor. Apart from the reflection, these are drawn in the boat's frame.
import browser
import ../boat { Boat, sail_point }
import ../spar { Spar }
import ../vector { Vector }
import ./shapes { Pen, disc, fill, line, placed, polygon, stroke }

const varnish = "#c98d4e"
const dark_wood = "#6b4023"
const shade = "rgb(20 15 25 / 0.25)"

// Where the top of the mast is mirrored in the water, from its foot.
const masthead_reflection = Vector(1.9, 3.0)

// The parts that are in the water, and so lie under the pollen.
pub fn paint_below(pen: Pen, boat: Boat) {
  paint_reflection(pen, boat)
  placed(pen, boat.hull.position + masthead_reflection * 0.07, boat.hull.heading, () => {
    trace_hull(pen, 1.02)
    fill(pen, "rgb(3 18 28 / 0.4)")
  })
}

fn paint_reflection(pen: Pen, boat: Boat) {
  foot = sail_curve(boat, 1.0).map(point => boat.hull.to_world(point))
  head = foot[0] + masthead_reflection
  polygon(pen, foot + [head], "rgb(255 170 140 / 0.1)")
  line(pen, [foot[0], head], 0.05, "rgb(3 18 28 / 0.22)")
}

pub fn paint_hull(pen: Pen, boat: Boat) {
  placed(pen, boat.hull.position, boat.hull.heading, () => {
    paint_blade(pen, boat.rudder)
    paint_woodwork(pen)
    line(pen, [boat.rudder.pivot(), tiller_end(boat.rudder)], 0.07, dark_wood)
    disc(pen, boat.rudder.pivot(), 0.07, "#e6c36a")
    paint_sailor(pen, boat)
  })
}

pub fn trace_hull(pen: Pen, size: F64) {
  pen.begin_path()
  pen.move_to(-1.9 * size, -0.56 * size * size)
  pen.bezier_curve_to(-0.6, -1.0 * size * size, 1.3 * size, -0.95 * size * size, 2.1 * size, 0)
  pen.bezier_curve_to(
    1.3 * size,
    0.95 * size * size,
    -0.6,
    size * size,
    -1.9 * size,
    0.56 * size * size,
  )
  pen.close_path()
}

fn paint_woodwork(pen: Pen) {
  trace_hull(pen, 1.0)
  fill(pen, "#f3ead7")
  stroke(pen, 0.04, dark_wood)

  pen.save()
  trace_hull(pen, 0.92)
  fill(pen, "#94602f")
  pen.clip()
  for plank in -4..=4 {
    y = 0.17 * F64(plank)
    line(pen, [Vector(-2.0, y), Vector(2.0, y)], 0.015, dark_wood)
  }

  line(pen, [Vector(-0.2, 0.0), Vector(0.7, 0.0)], 0.12, dark_wood)
  for x in [-1.68, 0.1, 1.0] {
    line(pen, [Vector(x + 0.04, -1.0), Vector(x + 0.04, 1.0)], 0.34, shade)
    line(pen, [Vector(x, -1.0), Vector(x, 1.0)], 0.3, varnish)
  }

  trace_hull(pen, 0.92)
  stroke(pen, 0.14, shade)
  pen.restore()
}

fn paint_blade(pen: Pen, rudder: Spar) {
  (shoulder, across) = (rudder.point(0.3), rudder.along().quarter_turned() * 0.075)
  polygon(pen, [rudder.pivot(), shoulder + across, rudder.point(1.0), shoulder - across], varnish)
  stroke(pen, 0.035, "#f3ead7")
}

fn tiller_end(rudder: Spar) -> Vector { rudder.point(-0.6) }

fn paint_sailor(pen: Pen, boat: Boat) {
  // The sailor leans against the swing of the boom.
  seat = Vector(-0.8, -0.42 - 0.03 * boat.boom.speed)
  sheet_hand = Vector(-0.35, -0.05 + 0.15 * boat.boom.angle.sin())
  for x in [-0.11, 0.11] {
    line(pen, [seat + Vector(x, 0.0), Vector(-0.8 + 1.5 * x, 0.25)], 0.16, "#e8e2d4")
  }

  for (x, hand) in [(-0.22, tiller_end(boat.rudder)), (0.22, sheet_hand)] {
    line(pen, [seat + Vector(x, 0.0), hand], 0.11, "#27466f")
    disc(pen, hand, 0.06, "#e9b48d")
  }

  line(pen, [sheet_hand, boat.boom.point(0.7)], 0.018, "#f3ead7")
  line(pen, [seat - Vector(0.17, 0.0), seat + Vector(0.17, 0.0)], 0.27, "#2f5586")
  disc(pen, seat, 0.14, "#4a2c1c")
}

pub fn paint_rig(pen: Pen, boat: Boat) {
  placed(pen, boat.hull.position, boat.hull.heading, () => {
    // The cloth is shaded in bands, from its belly in to the boom.
    for (depth, color) in [
      (1.0, "#ff8a66"), (0.78, "#f26f50"), (0.52, "#dc573f"), (0.26, "#bd4434"),
    ] {
      polygon(pen, sail_curve(boat, depth), color)
    }

    flash = max(1.0 - boat.cloth.seconds_since_pop / 0.35, 0.0)
    polygon(pen, sail_curve(boat, 1.0), "rgb(255 235 215 / {0.45 * flash})")
    for share in [0.2, 0.4, 0.6, 0.8] {
      line(pen, [boat.boom.point(share), sail_point(boat.boom, boat.cloth, share)], 0.012, shade)
    }

    line(pen, sail_curve(boat, 1.0), 0.045, "#ffe6d2")
    line(pen, [boat.boom.pivot(), boat.boom.point(1.0)], 0.06, "#4d2d18")
    disc(pen, boat.boom.pivot(), 0.1, "#4d2d18")
    disc(pen, boat.boom.pivot(), 0.055, "#e6c36a")
  })
}

fn sail_curve(boat: Boat, depth: F64) -> List<Vector> {
  List.filled_by(25, i => {
    share = F64(i) / 24.0
    boat.boom.point(share).toward(sail_point(boat.boom, boat.cloth, share), depth)
  })
}

// A ring at the tip of a spar shows what a pointer has hold of, or would take.
pub fn paint_handle(pen: Pen, boat: Boat, spar: Spar, is_lit: Bool) {
  tip = boat.hull.to_world(spar.point(1.0))
  if is_lit { disc(pen, tip, 0.2, "rgb(255 255 255 / 0.85)") }
  shapes.ring(pen, tip, 0.2, 0.025, "rgb(255 255 255 / 0.7)")
}
