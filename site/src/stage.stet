// The canvas, and the loop that runs each frame.
import browser
import ./paint/picture
import ./play
import ./vector { Vector }

// Beyond this many pixels, a sharper picture isn't worth its slower frames.
const most_pixels = 3_000_000.0

pub view Stage() {
  <canvas
    id="bay"
    role="img"
    aria-label="A dinghy on a glassy bay, seen from above"
    on.pointerdown={play.grip(event)}
    on.pointermove={play.move_pointer(event)}
    on.pointerup={play.release(event)}
    on.pointercancel={play.release(event)}
    on.pointerleave={play.stop_hovering()}
    on.mount={await animate(element)}
  ></canvas>
}

fn animate(canvas: HTMLCanvasElement) {
  pen = canvas.get_context("2d", alpha: false) else return
  var last_frame = await Window.next_frame()
  loop {
    fit_to_screen(canvas)
    picture.paint(pen, play.scene, play.lit_parts())
    now = await Window.next_frame()
    play.advance((now - last_frame) / 1000.0)
    last_frame = now
  }
}

fn fit_to_screen(canvas: HTMLCanvasElement) {
  size = Vector(F64(max(canvas.client_width, 1)), F64(max(canvas.client_height, 1)))
  pixels = size * min(window.device_pixel_ratio, (most_pixels / (size.x * size.y)).sqrt())
  (width, height) = (pixels.x.to_int_clamped(), pixels.y.to_int_clamped())
  if canvas.width != width { canvas.width = width }
  if canvas.height != height { canvas.height = height }
  play.resize(size)
}
