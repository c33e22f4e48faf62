// Paints the whole scene, from the water up.
import browser
import ../pose { Pose }
import ../scene { Scene }
import ../spar { Part }
import ../vector { Vector }
import ./dinghy
import ./ghost { paint_ghost }
import ./shapes { Pen }
import ./shore
import ./spin
import ./things
import ./tracers
import ./water

pub fn paint(
  pen: Pen,
  haze_pen: Pen,
  scene: Scene,
  ghost: Pose?,
  lit_parts: [Part],
  shows_spin: Bool,
) {
  claim spin.paint_spin.calls.size == if shows_spin { 1 } else { 0 }
  claim before spin.paint_spin(_, boat) { identical(boat, scene.boat) }

  measure_in_meters(pen, scene)
  water.paint_water(pen, scene.camera)
  shore.paint_shallows(pen, scene.camera)
  dinghy.paint_below(pen, scene.boat)
  tracers.paint_pollen(pen, scene.pollen)
  for lily in scene.lilies {
    if scene.camera.sees(lily.position, 0.5) { shore.paint_lily(pen, lily) }
  }

  things.paint_adrift(pen, scene.voyage, scene.boat.hull)
  shore.paint_land(pen, scene.camera)
  if ghost is some(pose) { paint_ghost(pen, pose) }
  dinghy.paint_hull(pen, scene.boat)
  things.paint_aboard(pen, scene.voyage, scene.boat.hull)
  paint_mist(pen, haze_pen, scene)
  dinghy.paint_rig(pen, scene.boat)
  for part in Part.all {
    dinghy.paint_handle(pen, scene.boat, scene.boat.spar(part), lit_parts.has(part))
  }

  if shows_spin { spin.paint_spin(pen, scene.boat) }
}

fn paint_mist(pen: Pen, haze_pen: Pen, scene: Scene) {
  (corner, size) = (scene.camera.to_world(Vector {}), scene.camera.reach() * 2.0)
  measure_in_meters(haze_pen, scene)
  haze_pen.clear_rect(corner.x - 1.0, corner.y - 1.0, size.x + 2.0, size.y + 2.0)
  tracers.paint_haze(haze_pen, scene.mist)
  pen.draw_image(haze_pen.canvas, corner.x, corner.y, size.x, size.y)
  tracers.paint_threads(pen, scene.mist)
}

fn measure_in_meters(pen: Pen, scene: Scene) {
  (corner, size) = (scene.camera.to_world(Vector {}), scene.camera.reach() * 2.0)
  pen.reset_transform()
  pen.scale(F64(pen.canvas.width) / size.x, F64(pen.canvas.height) / size.y)
  pen.translate(-corner.x, -corner.y)
  pen.line_cap = :round
  pen.line_join = :round
}
