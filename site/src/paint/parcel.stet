// The parcel as it hangs over the table, and the ball on it.
import browser
import ../rules/ball { Spot, ball_radius }
import ../rules/geometry { Point, point }
import ../rules/parcels { Parcel }
import ../rules/solid { Solid }
import ../scene/lens { Lens }
import ../scene/sight { is_out_of_sight, painting_order, radius_of }
import ../words { ring_name }
import ./face { draw_face }
import ./paper { look_of }
import ./ring { ring_outline }
import ./strokes { Pen, caption, fill, move_onto, stroke, trace_circle, trace_outline }
import ./stamp { stamp_corners }

const stamp_tint = "rgb(217 47 54 / 0.14)"
const ring_tint = "rgb(255 225 77 / 0.6)"

// A ghost's name may fall on any paper or on the table, so it brings its own background.
const name_ink = "#2b2118"
const name_halo = "#fbf3e0"

// The pixels that "stamp, behind" takes up, on its two lines and with its halo.
const name_extent = point(50.0, 26.0)

// `markings` is given the number of each face in turn, to draw on it.
pub fn draw_parcel(pen: Pen, parcel: Parcel, lens: Lens, markings: fn(Size)) {
  solid = parcel.course.solid
  for number in painting_order(solid, lens) {
    draw_face(pen, parcel, number, lens.project(solid.faces[number].frame), () => markings(number))
  }
}

pub fn draw_shadow(pen: Pen, solid: Solid, lens: Lens) {
  radius = radius_of(solid) * lens.scale
  pen.save()
  pen.translate(lens.center.x, lens.center.y + radius * 0.92)
  pen.scale(radius, radius * 0.16)
  dusk = pen.create_radial_gradient(0, 0, 0, 0, 0, 1)
  dusk.add_color_stop(0, "rgb(0 8 14 / 0.5)")
  dusk.add_color_stop(1, "rgb(0 8 14 / 0)")
  pen.fill_style = dusk
  pen.fill_rect(-1, -1, 2, 2)
  pen.restore()
}

// Something that's out of sight, and shows through the parcel. Its name is centered on the pixel
// `named_at`, unless it's left out.
data Ghost { spot: Spot, outline: List<Point>, name: Text, tint: Str, named_at: Point? = none }

// Those of the stamp and the next postmark that are hidden. Where their names would run together,
// the stamp's is left out.
fn ghosts_of(parcel: Parcel, next_postmark: Size?, ball: Point, lens: Lens) -> List<Ghost> {
  (solid, stamp) = (parcel.course.solid, parcel.course.stamp)
  var ghosts: List<Ghost> = [
    Ghost { spot: stamp, outline: stamp_corners(stamp.at), name: "stamp", tint: stamp_tint },
  ]

  if next_postmark is some(postmark) {
    (spot, name) = (parcel.route[postmark], ring_name(postmark))
    ghosts.push(Ghost { spot, outline: ring_outline(spot.at), name, tint: ring_tint })
  }

  ghosts.retain(ghost => is_out_of_sight(solid, ghost.spot, lens))
  for edit ghost in ghosts { ghost.named_at = place_name(solid, ghost.spot, ball, lens) }
  if ghosts.filter_map(ghost => ghost.named_at) is [first, second] {
    if is_within(first - second, name_extent) { ghosts[0].named_at = none }
  }

  ghosts
}

fn is_within(step: Point, reach: Point) -> Bool {
  step.x.abs() < reach.x and step.y.abs() < reach.y
}

// A name goes on its spot, unless the ball would cover it there. Then it goes just above or below
// the ball, whichever is nearer, so long as that's on the stage.
fn place_name(solid: Solid, spot: Spot, ball: Point, lens: Lens) -> Point {
  at = lens.project(solid.faces[spot.face].frame).pixel_of(spot.at)
  clearance = name_extent / 2.0 + point(1.0, 1.0) * ball_size(lens)
  if not is_within(at - ball, clearance) { return at }
  step = clearance.y.copysign(at.y - ball.y)
  reach = (ball.y + step - lens.center.y).abs() + name_extent.y / 2.0
  point(at.x, if reach <= radius_of(solid) * lens.scale { ball.y + step } else { ball.y - step })
}

// Whether something of this extent, centered on the pixel `at`, would cover any ghost's name.
pub fn covers_a_name(
  at: Point,
  extent: Point,
  parcel: Parcel,
  next_postmark: Size?,
  ball: Point,
  lens: Lens,
) -> Bool {
  ghosts_of(parcel, next_postmark, ball, lens)
    .filter_map(ghost => ghost.named_at)
    .any(name => is_within(name - at, (extent + name_extent) / 2.0))
}

// `ball` is the pixel at the ball's center. The names come last, so that no ghost tints another's.
pub fn draw_ghosts(pen: Pen, parcel: Parcel, next_postmark: Size?, ball: Point, lens: Lens) {
  ghosts = ghosts_of(parcel, next_postmark, ball, lens)
  for ghost in ghosts { draw_ghost(pen, parcel, ghost, lens) }
  for ghost in ghosts {
    at = ghost.named_at else continue
    caption(pen, "behind", at + point(0.0, 6.0), name_ink, halo: name_halo)
    caption(pen, "{ghost.name},", at - point(0.0, 6.0), name_ink, halo: name_halo)
  }
}

// The outline of its face goes with it, or it would seem to lie on the near side.
fn draw_ghost(pen: Pen, parcel: Parcel, ghost: Ghost, lens: Lens) {
  face = parcel.course.solid.faces[ghost.spot.face]
  (seen, ink) = (lens.project(face.frame), look_of(parcel.paper).ink)
  pen.save()
  pen.global_alpha = 0.3
  trace_outline(pen, face.corners().map(corner => seen.pixel_of(corner)))
  stroke(pen, ink, 1.0, dashes: [3.0, 6.0])
  pen.global_alpha = 0.55
  trace_outline(pen, ghost.outline.map(corner => seen.pixel_of(corner)))
  fill(pen, ghost.tint)
  stroke(pen, ink, 1.2, dashes: [3.0, 4.0])
  pen.restore()
}

// The pixel at the ball's center. `height` is how far the ball is off the paper, as it hops.
pub fn ball_center(solid: Solid, spot: Spot, height: F64, lens: Lens) -> Point {
  frame = solid.faces[spot.face].frame
  lens.pixel_of(frame.in_space(spot.at) + frame.normal * (ball_radius + height))
}

// The ball's radius in pixels.
fn ball_size(lens: Lens) -> F64 { ball_radius * lens.scale * 1.1 }

pub fn draw_ball(pen: Pen, solid: Solid, spot: Spot, center: Point, lens: Lens) {
  (frame, radius) = (solid.faces[spot.face].frame, ball_size(lens))
  if is_out_of_sight(solid, spot, lens) {
    trace_circle(pen, center, radius)
    fill(pen, "rgb(255 255 255 / 0.3)")
    stroke(pen, "#fff", 1.5, dashes: [2.0, 4.0])
    return
  }

  pen.save()
  move_onto(pen, lens.project(frame))
  trace_circle(pen, spot.at, ball_radius * 1.15)
  fill(pen, "rgb(20 10 0 / 0.35)")
  pen.restore()
  draw_sphere(pen, center, radius)
}

pub fn draw_sphere(pen: Pen, center: Point, radius: F64) {
  glint = center - point(0.3, 0.4) * radius
  gloss = pen.create_radial_gradient(glint.x, glint.y, radius * 0.3, center.x, center.y, radius)
  gloss.add_color_stop(0, "#fff")
  gloss.add_color_stop(1, "#c5cfdc")
  trace_circle(pen, center, radius)
  pen.fill_style = gloss
  pen.fill()
  stroke(pen, "rgb(20 25 45 / 0.7)", 1.0)
}
