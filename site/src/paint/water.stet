// The glassy bay, which mirrors a dawn sky.
import browser
import ../camera { Camera }
import ./shapes { Pen }

pub fn paint_water(pen: Pen, camera: Camera) {
  (corner, size) = (camera.center - camera.reach(), camera.reach() * 2.0)
  sky = pen.create_linear_gradient(
    corner.x + 0.25 * size.x,
    corner.y + size.y,
    corner.x + 0.85 * size.x,
    corner.y - 0.2 * size.y,
  )
  sky.add_color_stop(0, "#07222f")
  sky.add_color_stop(0.45, "#0f3f4d")
  sky.add_color_stop(0.75, "#39596b")
  sky.add_color_stop(1, "#a17c80")
  pen.fill_style = sky
  pen.fill_rect(corner.x - 1.0, corner.y - 1.0, size.x + 2.0, size.y + 2.0)
}
