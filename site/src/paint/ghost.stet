// The best voyage's boat: pale, see-through and empty, with a dashed line around it.
import browser
import math { pi }
import ../pose { Pose }
import ../spar { Spar }
import ./dinghy { trace_hull }
import ./shapes { Pen, disc, fill, line, placed, polygon, stroke }

const wash = "rgb(205 235 255 / 0.2)"
const pale = "rgb(220 242 255 / 0.65)"

pub fn paint_ghost(pen: Pen, pose: Pose) {
  boom = Spar { part: :sail, angle: pose.boom }
  rudder = Spar { part: :rudder, angle: pose.rudder }
  sail = List.filled_by(13, i => {
    share = F64(i) / 12.0
    boom.point(share) + boom.along().quarter_turned() * (pose.belly * (pi * share).sin())
  })

  placed(pen, pose.position, pose.heading, () => {
    line(pen, [rudder.pivot(), rudder.point(1.0)], 0.09, pale)
    polygon(pen, sail, "rgb(220 242 255 / 0.35)")
    line(pen, [boom.pivot(), boom.point(1.0)], 0.06, pale)
    disc(pen, boom.pivot(), 0.1, pale)
    trace_hull(pen, 1.0)
    fill(pen, wash)

    // The line stands a little off the hull, so that it shows when the player's boat is on top.
    pen.set_line_dash([0.14, 0.14])
    trace_hull(pen, 1.07)
    stroke(pen, 0.035, pale)
  })
}
