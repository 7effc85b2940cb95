// The lines that show where the ball has been, and where it's aimed.
import browser
import ../rules/geometry { Point }
import ../rules/shot { Leg }
import ../scene/in_play { Dot, dot_rim }
import ../scene/pull { grip_radius }
import ./strokes { Pen, fill, stroke, trace_circle, trace_line }

fn trace_legs(pen: Pen, legs: [Leg]) {
  pen.begin_path()
  for leg in legs {
    end = leg.end().at
    pen.move_to(leg.start.at.x, leg.start.at.y)
    pen.line_to(end.x, end.y)
  }
}

pub fn draw_trail(pen: Pen, legs: [Leg], width: F64) {
  trace_legs(pen, legs)
  stroke(pen, "rgb(255 255 255 / 0.85)", width * 2.1)
  stroke(pen, "#1d2b6b", width)
}

pub fn draw_dot(pen: Pen, dot: Dot) {
  trace_circle(pen, dot.spot.at, dot.radius)
  fill(pen, "#fff")
  stroke(pen, "rgb(20 25 45 / 0.7)", dot_rim)
}

// The circle within which the ball can be taken hold of, in pixels.
pub fn draw_grip(pen: Pen, ball: Point, opacity: F64) {
  pen.save()
  pen.global_alpha = opacity
  trace_circle(pen, ball, grip_radius + 0.5)
  stroke(pen, "rgb(0 0 0 / 0.15)", 1.0)
  trace_circle(pen, ball, grip_radius - 1.0)
  stroke(pen, "rgb(255 255 255 / 0.75)", 2.0)
  pen.restore()
}

// A rubber band from the ball to the pointer, in pixels. It thins and reddens as it's stretched.
pub fn draw_pull(pen: Pen, ball: Point, pointer: Point, power: Int) {
  (color, width) = ("hsl({50 - power / 2} 95% 60%)", 7.0 - F64(power) * 0.035)
  trace_line(pen, [ball, pointer])
  stroke(pen, "rgb(20 25 45 / 0.6)", width + 2.0)
  stroke(pen, color, width)
  trace_circle(pen, pointer, 8.0)
  fill(pen, color)
  stroke(pen, "rgb(20 25 45 / 0.6)", 1.0)
}
