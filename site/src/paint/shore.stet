// The shallows, the lilies, the beach, the woods and the jetty.
import browser
import math { tau }
import random
import ../bay { contour, jetty_end, jetty_width }
import ../camera { Camera }
import ../lilies { Lily }
import ../vector { Vector, direction }
import ./shapes { Pen, add_line, disc, fill, placed }

const waterline = contour(0.0)
const dry_sand = contour(0.3)
const grass = contour(1.5)
const shallows = [contour(-2.6), contour(-1.5), contour(-0.7), contour(-0.2)]
const trees = plant_trees()

data Tree { center: Vector, radius: F64, hue: Int }

fn plant_trees() -> List<Tree> {
  var rng = random.new(4), planted = List<Tree>()
  for i in 0..520 {
    center = bay.shore_point(2.4 * F64(i), 3.2 + 9.0 * rng.float())
    planted.push(Tree { center, radius: 0.8 + 0.9 * rng.float(), hue: rng.between(115, 170) })
  }

  planted
}

pub fn paint_shallows(pen: Pen, camera: Camera) {
  for edge in shallows { fill_outside(pen, camera, edge, "rgb(130 200 175 / 0.08)") }
}

pub fn paint_land(pen: Pen, camera: Camera) {
  fill_outside(pen, camera, waterline, "#7f8268")
  fill_outside(pen, camera, dry_sand, "#a39674")
  fill_outside(pen, camera, grass, "#27493a")
  if camera.sees(jetty_end, 9.0) { paint_jetty(pen) }
  for tree in trees {
    if camera.sees(tree.center, 2.5) { paint_tree(pen, tree) }
  }
}

fn fill_outside(pen: Pen, camera: Camera, edge: [Vector], color: Str) {
  if not edge.any(point => camera.sees(point, 1.0)) { return }
  pen.begin_path()
  pen.rect(-80, -80, 160, 160)
  add_line(pen, edge)
  pen.fill_style = color
  pen.fill(:evenodd)
}

// A crown is rings of leafy puffs, each smaller, lighter and nearer to the dawn than the last.
fn paint_tree(pen: Pen, tree: Tree) {
  for layer, lightness in [10, 18, 23, 29] {
    size = tree.radius * (1.05 - 0.2 * F64(layer))
    center = tree.center + Vector(0.1, -0.1) * (tree.radius * F64(layer))
    pen.begin_path()
    for i in 0..7 {
      puff = center + direction(tau * F64(i) / 7.0 + F64(tree.hue + layer)) * (0.6 * size)
      pen.arc(puff.x, puff.y, 0.4 * size, 0, tau)
    }

    fill(pen, "hsl({tree.hue - 8 * layer} 32% {lightness}%)")
    disc(pen, center, 0.6 * size, "hsl({tree.hue - 8 * layer} 32% {lightness}%)")
  }
}

fn paint_jetty(pen: Pen) {
  half = jetty_width / 2.0
  placed(pen, jetty_end, 0.0, () => {
    pen.fill_style = "rgb(3 18 28 / 0.45)"
    pen.fill_rect(-7.5, 0.15 - half, 8.0, jetty_width)
    for plank in 0..26 {
      pen.fill_style = "hsl(30 26% {40 + plank * 7 % 9}%)"
      pen.fill_rect(0.1 - 0.3 * F64(plank), -half, 0.27, jetty_width)
    }

    for post in 0..3 {
      for y in [-half, half] { disc(pen, Vector(0.2 - 2.4 * F64(post), y), 0.14, "#4d3624") }
    }
  })
}

pub fn paint_lily(pen: Pen, lily: Lily) {
  disc(pen, lily.position + Vector(0.03, 0.05), lily.radius, "rgb(3 18 28 / 0.3)")
  placed(pen, lily.position, lily.angle, () => {
    pen.begin_path()
    pen.move_to(0, 0)
    pen.arc(0, 0, lily.radius, 0.22, tau - 0.22)
    pen.close_path()
    fill(pen, "hsl({90.0 + 170.0 * lily.radius} 34% 33%)")
    shapes.stroke(pen, 0.018, "#6ea074")
    if lily.has_flower { paint_flower(pen) }
  })
}

fn paint_flower(pen: Pen) {
  for i in 0..16 {
    (reach, color) = if i < 8 { (0.12, "#eea9bd") } else { (0.075, "#ffe9ee") }
    angle = tau * F64(i) / 8.0 + 8.0 * reach
    petal = direction(angle) * reach
    pen.begin_path()
    pen.ellipse(petal.x, petal.y, 0.8 * reach, 0.35 * reach, angle, 0, tau)
    fill(pen, color)
  }

  disc(pen, Vector {}, 0.04, "#f2c55c")
}
