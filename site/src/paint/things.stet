// The things to fetch, whether adrift or aboard, and the marks that lead to them.
import browser
import ../hull { Hull }
import ../vector { Vector }
import ../voyage { Thing, Voyage }
import ./shapes { Pen, disc, line, placed, polygon, ring }

// Where each thing is kept, in the boat's frame.
table berth(thing: Thing) -> Vector {
  :hat    => Vector(-0.8, -0.42)
  :bottle => Vector(0.5, 0.35)
  :duck   => Vector(1.5, 0.0)
}

pub fn paint_adrift(pen: Pen, voyage: Voyage, hull: Hull) {
  if voyage.is_home { return }
  paint_ripples(pen, voyage.goal(), voyage.seconds)
  paint_arrow(pen, hull.position, voyage.goal())
  for one in voyage.adrift {
    disc(pen, one.position + Vector(0.05, 0.08), 0.3, "rgb(3 18 28 / 0.2)")
    angle = one.position.y + 0.2 * (0.7 * voyage.seconds).sin()
    placed(pen, one.position, angle, () => paint_thing(pen, one.thing))
  }
}

pub fn paint_aboard(pen: Pen, voyage: Voyage, hull: Hull) {
  for thing in Thing.all {
    if not voyage.is_aboard(thing) { continue }
    placed(pen, hull.to_world(berth(thing)), hull.heading, () => {
      pen.scale(0.75, 0.75)
      paint_thing(pen, thing)
    })
  }
}

fn paint_ripples(pen: Pen, center: Vector, seconds: F64) {
  for i in 0..3 {
    spread = (seconds / 4.0 + F64(i) / 3.0).floor_mod(1.0)
    ring(pen, center, 0.3 + 1.5 * spread, 0.025, "rgb(255 240 210 / {0.6 * (1.0 - spread)})")
  }
}

// The arrow circles the boat, and fades once the goal is close.
fn paint_arrow(pen: Pen, from: Vector, to: Vector) {
  opacity = ((from.distance_to(to) - 4.5) / 2.0).clamp(0.0, 0.8)
  placed(pen, from, (to - from).angle(), () => {
    chevron = [Vector(3.0, -0.17), Vector(3.2, 0.0), Vector(3.0, 0.17)]
    line(pen, chevron, 0.06, "rgb(255 240 210 / {opacity})")
  })
}

fn paint_thing(pen: Pen, thing: Thing) {
  match thing {
    :hat => paint_hat(pen)
    :bottle => paint_bottle(pen)
    :duck => paint_duck(pen)
  }
}

fn paint_hat(pen: Pen) {
  disc(pen, Vector {}, 0.36, "#ecd08a")
  ring(pen, Vector {}, 0.29, 0.012, "#c9a85e")
  disc(pen, Vector {}, 0.21, "#c2413a")
  disc(pen, Vector {}, 0.16, "#f8e4a8")
}

fn paint_bottle(pen: Pen) {
  line(pen, [Vector(0.3, 0.0), Vector(0.4, 0.0)], 0.07, "#d9a868")
  line(pen, [Vector {}, Vector(0.3, 0.0)], 0.1, "#6fd0a4")
  line(pen, [Vector(-0.22, 0.0), Vector(0.06, 0.0)], 0.25, "#6fd0a4")
  line(pen, [Vector(-0.22, 0.02), Vector(0.06, -0.02)], 0.09, "#fbf5df")
}

fn paint_duck(pen: Pen) {
  polygon(pen, [Vector(-0.42, 0.0), Vector(-0.15, 0.2), Vector(-0.15, -0.2)], "#f5c211")
  disc(pen, Vector(-0.03, 0.0), 0.25, "#f5c211")
  disc(pen, Vector(0.3, 0.0), 0.075, "#f2702a")
  disc(pen, Vector(0.14, 0.0), 0.15, "#ffe352")
  for y in [-0.08, 0.08] { disc(pen, Vector(0.21, y), 0.022, "#222") }
}
