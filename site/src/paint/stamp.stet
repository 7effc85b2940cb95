// The stamp, drawn in its face's coordinates.
import browser
import ../rules/course { stamp_corners }
import ../rules/geometry { Point, point }
import ./strokes { Pen, fill, print, stroke, trace_circle, trace_line, trace_outline }

const stamp_red = "#d92f36"
const stamp_white = "#fffaf0"

pub fn draw_stamp(pen: Pen, center: Point) {
  pen.save()
  pen.translate(center.x, center.y)
  corners = stamp_corners(point(0.0, 0.0))

  // A row of round dots along the border makes the perforations.
  trace_outline(pen, corners.map(corner => corner * 0.93))
  fill(pen, stamp_white)
  stroke(pen, stamp_white, 0.034, dashes: [0.0, 0.0475])
  trace_outline(pen, corners.map(corner => corner * 0.78))
  fill(pen, stamp_red)
  draw_flag(pen)
  print(pen, "1", point(-0.14, 0.09), 0.11, stamp_white)
  pen.restore()
}

fn draw_flag(pen: Pen) {
  pen.begin_path()
  pen.ellipse(0.0, -0.12, 0.11, 0.035, 0, 0, 7)
  fill(pen, "#8f1720")
  trace_line(pen, [point(0.0, -0.12), point(0.0, 0.15)])
  stroke(pen, stamp_white, 0.016)
  trace_outline(pen, [point(0.0, 0.15), point(0.125, 0.095), point(0.0, 0.04)])
  fill(pen, "#ffd66b")
}

// The rings and waves that cancel a stamp once the ball has reached it.
pub fn draw_cancellation(pen: Pen, stamp: Point) {
  ink = "rgb(25 25 50 / 0.75)"
  center = stamp + point(-0.17, -0.1)
  for radius in [0.2, 0.165] {
    trace_circle(pen, center, radius)
    stroke(pen, ink, 0.012)
  }

  for row in -1..=1 {
    start = center + point(0.21, F64(row) * 0.075)
    wave = List.filled_by(24, i => start + point(F64(i) * 0.02, (F64(i) * 0.6).sin() * 0.016))
    trace_line(pen, wave)
    stroke(pen, ink, 0.012)
  }
}
