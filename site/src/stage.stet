// The canvas, and the loop that runs each frame.
import browser
import ./paint/picture
import ./play
import ./vector { Vector }

// Beyond this many pixels, a sharper picture isn't worth its slower frames.
const most_pixels = 3_000_000.0
const haze_pixels = 9_000.0

pub view Stage() {
  <canvas
    id="bay"
    tabindex="-1"
    role="img"
    aria-label="A dinghy on a glassy bay, seen from above"
    on.pointerdown={play.grip(event)}
    on.pointermove={play.move_pointer(event)}
    on.pointerup={play.release(event)}
    on.pointercancel={play.release(event)}
    on.pointerleave={play.stop_hovering()}
    on.mount={await animate(element)}
  ></canvas>
}

fn animate(canvas: HTMLCanvasElement) {
  pen = canvas.get_context("2d", alpha: false) else return
  haze = document.create_element("canvas")
  haze_pen = haze.get_context("2d") else return
  var last_frame = await Window.next_frame()
  loop {
    fit_to_screen(canvas, haze)
    picture.paint(pen, haze_pen, play.scene, play.ghost, play.lit_parts(), play.shows_spin)
    now = await Window.next_frame()
    play.advance((now - last_frame) / 1000.0)
    last_frame = now
  }
}

fn fit_to_screen(canvas: HTMLCanvasElement, haze: HTMLCanvasElement) {
  size = Vector(F64(max(canvas.client_width, 1)), F64(max(canvas.client_height, 1)))
  area = size.x * size.y
  set_size(canvas, size * min(window.device_pixel_ratio, (most_pixels / area).sqrt()))
  set_size(haze, size * (haze_pixels / area).sqrt())
  play.resize(size)
}

fn set_size(canvas: HTMLCanvasElement, pixels: Vector) {
  (width, height) = (pixels.x.to_int_clamped(low: 1), pixels.y.to_int_clamped(low: 1))
  if canvas.width != width { canvas.width = width }
  if canvas.height != height { canvas.height = height }
}
