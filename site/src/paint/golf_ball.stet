// The ball, which shows faintly through the parcel when it's hidden.
import browser
import ../rules/ball { Spot, ball_radius }
import ../rules/geometry { Point, point }
import ../rules/solid { Solid }
import ../scene/in_play { ball_size }
import ../scene/lens { Lens }
import ../scene/sight { is_out_of_sight }
import ./strokes { Pen, fill, move_onto, stroke, trace_circle }

pub fn draw_ball(pen: Pen, solid: Solid, spot: Spot, center: Point, lens: Lens) {
  (frame, radius) = (solid.faces[spot.face].frame, ball_size(lens))
  if is_out_of_sight(solid, spot, lens) {
    trace_circle(pen, center, radius)
    fill(pen, "rgb(255 255 255 / 0.3)")
    stroke(pen, "#fff", 1.5, dashes: [2.0, 4.0])
    return
  }

  pen.save()
  move_onto(pen, lens.project(frame))
  trace_circle(pen, spot.at, ball_radius * 1.15)
  fill(pen, "rgb(20 10 0 / 0.35)")
  pen.restore()
  draw_sphere(pen, center, radius)
}

pub fn draw_sphere(pen: Pen, center: Point, radius: F64) {
  glint = center - point(0.3, 0.4) * radius
  gloss = pen.create_radial_gradient(glint.x, glint.y, radius * 0.3, center.x, center.y, radius)
  gloss.add_color_stop(0, "#fff")
  gloss.add_color_stop(1, "#c5cfdc")
  trace_circle(pen, center, radius)
  pen.fill_style = gloss
  pen.fill()
  stroke(pen, "rgb(20 25 45 / 0.7)", 1.0)
}
