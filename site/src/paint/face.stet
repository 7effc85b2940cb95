// One face of a parcel, with all that's stuck to it. The parcel and the strip both use this.
import browser
import ../rules/ball { ball_radius }
import ../rules/bounds { Bounds }
import ../rules/course { Band, string_width }
import ../rules/geometry { Point, Vector, point, vector }
import ../rules/parcels { Parcel }
import ../rules/solid { Face }
import ../scene/lens { Projection }
import ./paper { cover, look_of }
import ./stamp { draw_stamp }
import ./strokes { Pen, fill, move_onto, print, stroke, trace_circle, trace_line, trace_outline }

const light = vector(-0.3, 0.5, 0.81)
const name_height = 0.16

// `markings` draws on top of the face, in its coordinates and within its edges.
pub fn draw_face(pen: Pen, parcel: Parcel, number: Size, seen: Projection, markings: fn()) {
  (face, wrapping) = (parcel.course.solid.faces[number], parcel.course.wrappings[number])
  look = look_of(parcel.paper)
  pen.save()
  move_onto(pen, seen)

  // Without this border, the background would show between two faces.
  trace_outline(pen, face.corners())
  stroke(pen, look.ground, 0.008)
  pen.clip()
  cover(pen, Bounds.around(face.corners()), look)
  for tape in wrapping.tapes { draw_tape(pen, tape) }
  print(pen, face.name.upper_ascii(), name_place(face), name_height, look.ink)
  if number == parcel.tee.face { draw_tee(pen, parcel.tee.at, look.ink) }
  draw_edges(pen, face)
  for string in wrapping.strings { draw_string(pen, string.band) }
  shade(pen, face, seen.normal)

  // The stamp is left out of the shade, so that it catches the eye wherever it is.
  if number == parcel.course.stamp.face { draw_stamp(pen, parcel.course.stamp.at) }
  markings()
  pen.restore()
}

// The name starts as near the bottom left corner as the face's sides allow.
fn name_place(face: Face) -> Point {
  var place = face.sides[0].from + point(0.13, 0.11)
  while face.depth_of(place + point(0.0, name_height * 0.6)) < 0.07 and place.x < 0.0 {
    place.x += 0.02
  }

  place
}

fn draw_tee(pen: Pen, at: Point, ink: Str) {
  trace_circle(pen, at, 0.1)
  stroke(pen, ink, 0.01, dashes: [0.02, 0.0323])
}

// A line along a band that's longer than any face.
fn trace_along(pen: Pen, band: Band, gap: F64) {
  middle = band.across * (band.offset + gap)
  along = band.across.perpendicular() * 3.0
  trace_line(pen, [middle - along, middle + along])
}

fn draw_tape(pen: Pen, tape: Band) {
  trace_along(pen, tape, 0.0)
  stroke(pen, "rgb(240 252 255 / 0.42)", tape.reach * 2.0)
  for (place, width) in [(-0.97, 0.012), (0.97, 0.012), (0.45, 0.05), (0.2, 0.014)] {
    trace_along(pen, tape, tape.reach * place)
    stroke(pen, "rgb(255 255 255 / 0.5)", width)
  }
}

// Red and white baker's twine. Short slanting strokes make its twist.
fn draw_string(pen: Pen, string: Band) {
  trace_along(pen, string, 0.0)
  stroke(pen, "rgb(40 15 0 / 0.13)", string_width * 2.3)
  stroke(pen, "rgb(40 15 0 / 0.35)", string_width * 1.35)
  stroke(pen, "#fff6e4", string_width)
  along = string.across.perpendicular()
  twist = (along * 0.9 + string.across) * (string_width * 0.3)
  pen.begin_path()
  for turn in -25..=25 {
    middle = string.across * string.offset + along * (F64(turn) * 0.075)
    pen.move_to(middle.x - twist.x, middle.y - twist.y)
    pen.line_to(middle.x + twist.x, middle.y + twist.y)
  }

  stroke(pen, "#b8232f", 0.022)
}

// The folds catch the light, and each corner has a brass cap that shows where it stops the ball.
fn draw_edges(pen: Pen, face: Face) {
  trace_outline(pen, face.corners())
  stroke(pen, "rgb(60 30 0 / 0.06)", 0.12)
  stroke(pen, "rgb(255 250 235 / 0.5)", 0.02)
  for corner in face.corners() {
    trace_circle(pen, corner, ball_radius * 1.4)
    fill(pen, "#f0cd74")
    stroke(pen, "#7b571a", 0.012)
  }
}

fn shade(pen: Pen, face: Face, normal: Vector) {
  darkness = ((0.85 - normal.dot(light)) * 0.42).clamp(0.0, 0.5)
  trace_outline(pen, face.corners())
  fill(pen, "rgb(24 14 40 / {darkness.to_fixed(3)})")
}
