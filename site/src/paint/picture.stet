// Paints the whole scene, from the water up.
import browser
import ../scene { Scene }
import ../spar { Part }
import ../vector { Vector }
import ./dinghy
import ./shapes { Pen }
import ./water

pub fn paint(pen: Pen, scene: Scene, lit_parts: [Part]) {
  measure_in_meters(pen, scene)
  water.paint_water(pen, scene.camera)
  dinghy.paint_below(pen, scene.boat)
  dinghy.paint_hull(pen, scene.boat)
  dinghy.paint_rig(pen, scene.boat)
  for part in Part.all {
    dinghy.paint_handle(pen, scene.boat, scene.boat.spar(part), lit_parts.has(part))
  }
}

fn measure_in_meters(pen: Pen, scene: Scene) {
  sharpness = F64(pen.canvas.width) / scene.camera.size.x
  scale = scene.camera.pixels_per_meter() * sharpness
  origin = scene.camera.to_screen(Vector {}) * sharpness
  pen.set_transform(scale, 0, 0, scale, origin.x, origin.y)
  pen.line_cap = :round
  pen.line_join = :round
}
