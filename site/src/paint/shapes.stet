// Short ways to draw. Each painter is given a pen whose unit is the meter.
import browser
import math { tau }
import ../vector { Vector }

pub type Pen = CanvasRenderingContext2D

pub fn add_line(pen: Pen, points: [Vector]) {
  for i, point in points {
    if i == 0 { pen.move_to(point.x, point.y) } else { pen.line_to(point.x, point.y) }
  }
}

pub fn stroke(pen: Pen, width: F64, color: Str) {
  pen.line_width = width
  pen.stroke_style = color
  pen.stroke()
}

pub fn fill(pen: Pen, color: Str) {
  pen.fill_style = color
  pen.fill()
}

pub fn line(pen: Pen, points: [Vector], width: F64, color: Str) {
  pen.begin_path()
  add_line(pen, points)
  stroke(pen, width, color)
}

pub fn polygon(pen: Pen, points: [Vector], color: Str) {
  pen.begin_path()
  add_line(pen, points)
  pen.close_path()
  fill(pen, color)
}

pub fn disc(pen: Pen, center: Vector, radius: F64, color: Str) {
  pen.begin_path()
  pen.arc(center.x, center.y, radius, 0, tau)
  fill(pen, color)
}

pub fn ring(pen: Pen, center: Vector, radius: F64, width: F64, color: Str) {
  pen.begin_path()
  pen.arc(center.x, center.y, radius, 0, tau)
  stroke(pen, width, color)
}

// A disc that fades toward its rim. The color is three numbers, such as "255 200 180".
pub fn glow(pen: Pen, center: Vector, radius: F64, rgb: Str, opacity: F64) {
  shade = pen.create_radial_gradient(center.x, center.y, 0, center.x, center.y, radius)
  shade.add_color_stop(0, "rgb({rgb} / {opacity})")
  shade.add_color_stop(0.55, "rgb({rgb} / {opacity * 0.35})")
  shade.add_color_stop(1, "rgb({rgb} / 0)")
  pen.fill_style = shade
  pen.fill_rect(center.x - radius, center.y - radius, 2.0 * radius, 2.0 * radius)
}

// Draws something in its own frame.
pub fn placed(pen: Pen, origin: Vector, angle: F64, draw: fn()) {
  pen.save()
  pen.translate(origin.x, origin.y)
  pen.rotate(angle)
  draw()
  pen.restore()
}

// Browsers round or refuse a tiny font, so this scales down an ordinary one.
pub fn write(pen: Pen, text: Str, center: Vector, height: F64, color: Str) {
  placed(pen, center, 0.0, () => {
    pen.scale(height / 16.0, height / 16.0)
    pen.font = "600 16px system-ui, sans-serif"
    pen.text_align = :center
    pen.text_baseline = :middle
    pen.fill_style = color
    pen.fill_text(text, 0, 1)
  })
}
