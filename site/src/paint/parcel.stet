// The parcel as it hangs over the table.
import browser
import ../rules/ball { Spot }
import ../rules/bounds { Bounds }
import ../rules/geometry { Point, point }
import ../rules/parcels { Parcel }
import ../rules/round { Round }
import ../rules/solid { Solid }
import ../scene/captions
import ../scene/lens { Lens }
import ../scene/sight { is_out_of_sight, painting_order, radius_of }
import ../words { ring_name }
import ./face { draw_face }
import ./paper { look_of }
import ./ring { ring_outline }
import ./stamp { stamp_corners }
import ./strokes { Pen, caption, fill, stroke, trace_line, trace_outline }

const stamp_tint = "rgb(217 47 54 / 0.14)"
const ring_tint = "rgb(255 225 77 / 0.6)"

// A ghost's name may fall on any paper or on the table, so it brings its own background.
const name_ink = "#2b2118"
const name_halo = "#fbf3e0"
const pin_width = 3.0

// `markings` is given the number of each face in turn, to draw on it.
pub fn draw_parcel(pen: Pen, parcel: Parcel, lens: Lens, markings: fn(Size)) {
  solid = parcel.course.solid
  for number in painting_order(solid, lens) {
    draw_face(pen, parcel, number, lens.project(solid.faces[number].frame), () => markings(number))
  }
}

pub fn draw_shadow(pen: Pen, solid: Solid, lens: Lens) {
  radius = radius_of(solid) * lens.scale
  pen.save()
  pen.translate(lens.center.x, lens.center.y + radius * 0.92)
  pen.scale(radius, radius * 0.16)
  dusk = pen.create_radial_gradient(0, 0, 0, 0, 0, 1)
  dusk.add_color_stop(0, "rgb(0 8 14 / 0.5)")
  dusk.add_color_stop(1, "rgb(0 8 14 / 0)")
  pen.fill_style = dusk
  pen.fill_rect(-1, -1, 2, 2)
  pen.restore()
}

// Something that's out of sight, and shows through the parcel. Its outline is in pixels, and so is
// the place of its name, unless that's left out.
pub data Ghost {
  spot: Spot,
  outline: List<Point>,
  name: Text,
  tint: Text,
  named_at: Bounds? = none,
}

// Those of the next postmark and the stamp that are hidden. No name covers what's `in_play`, or any
// other ring or stamp that shows. The postmark's name has the first choice of place.
pub fn ghosts_of(
  round: Round,
  next_postmark: Size?,
  in_play: [Bounds],
  lens: Lens,
  stage: Bounds,
) -> List<Ghost> {
  (solid, stamp) = (round.course.solid, round.course.stamp)
  var shown = List<Ghost>()
  for i, spot in round.route {
    if next_postmark != i and is_out_of_sight(solid, spot, lens) { continue }
    outline = seen_on(solid, spot.face, ring_outline(spot.at), lens)
    shown.push(Ghost { spot, outline, name: ring_name(i), tint: ring_tint })
  }

  corners = seen_on(solid, stamp.face, stamp_corners(stamp.at), lens)
  shown.push(Ghost { spot: stamp, outline: corners, name: "stamp", tint: stamp_tint })
  var ghosts = List<Ghost>()
  for hidden in shown.filter(it => is_out_of_sight(solid, it.spot, lens)) {
    others = shown.filter(it => it.name != hidden.name).map(it => it.outline)
    taken = in_play + ghosts.filter_map(ghost => ghost.named_at)
    ghosts.push(Ghost { ..hidden, named_at: captions.place(hidden.outline, others, taken, stage) })
  }

  ghosts
}

fn seen_on(solid: Solid, face: Size, points: [Point], lens: Lens) -> List<Point> {
  seen = lens.project(solid.faces[face].frame)
  points.map(at => seen.pixel_of(at))
}

// The names come last, so that no ghost tints another's.
pub fn draw_ghosts(pen: Pen, parcel: Parcel, ghosts: [Ghost], in_play: [Bounds], lens: Lens) {
  for ghost in reverse ghosts { draw_ghost(pen, parcel, ghost, lens) }
  for ghost in ghosts {
    at = (ghost.named_at else continue).middle()
    draw_pin(pen, at, Bounds.around(ghost.outline).middle(), in_play)
    caption(pen, "behind", at + point(0.0, 6.0), name_ink, halo: name_halo)
    caption(pen, "{ghost.name},", at - point(0.0, 6.0), name_ink, halo: name_halo)
  }
}

// A line from a name to the middle of its ghost, which may be edge on and hard to see. It's left
// out sooner than cover what's `in_play`.
fn draw_pin(pen: Pen, name: Point, middle: Point, in_play: [Bounds]) {
  area = Bounds.centered(name.mix(middle, 0.5), (name - middle).abs() + pin_width)
  if in_play.any(other => other.overlaps(area)) { return }
  trace_line(pen, [name, middle])
  stroke(pen, name_halo, pin_width)
  stroke(pen, name_ink, 1.0)
}

// The outline of its face goes with it, or it would seem to lie on the near side.
fn draw_ghost(pen: Pen, parcel: Parcel, ghost: Ghost, lens: Lens) {
  face = parcel.course.solid.faces[ghost.spot.face]
  (seen, ink) = (lens.project(face.frame), look_of(parcel.paper).ink)
  pen.save()
  pen.global_alpha = 0.3
  trace_outline(pen, face.corners().map(corner => seen.pixel_of(corner)))
  stroke(pen, ink, 1.0, dashes: [3.0, 6.0])
  pen.global_alpha = 0.55
  trace_outline(pen, ghost.outline)
  fill(pen, ghost.tint)
  stroke(pen, ink, 1.2, dashes: [3.0, 4.0])
  pen.restore()
}
