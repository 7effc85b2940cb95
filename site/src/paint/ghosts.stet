// The ring and the stamp that show through the parcel.
import browser
import ../rules/parcels { Parcel }
import ../scene/lens { Lens }
import ../scene/targets { Target }
import ./paper { look_of }
import ./strokes { Pen, fill, stroke, trace_outline }

const stamp_tint = "rgb(217 47 54 / 0.14)"
const ring_tint = "rgb(255 225 77 / 0.6)"

// The ring goes over the stamp.
pub fn draw_ghosts(pen: Pen, parcel: Parcel, targets: [Target], lens: Lens) {
  for target in reverse targets {
    if target.is_ghost { draw_ghost(pen, parcel, target, lens) }
  }
}

// The outline of its face goes with it, or it would seem to lie on the near side.
fn draw_ghost(pen: Pen, parcel: Parcel, ghost: Target, lens: Lens) {
  face = parcel.course.solid.faces[ghost.spot.face]
  (seen, ink) = (lens.project(face.frame), look_of(parcel.paper).ink)
  pen.save()
  pen.global_alpha = 0.3
  trace_outline(pen, face.corners().map(corner => seen.pixel_of(corner)))
  stroke(pen, ink, 1.0, dashes: [3.0, 6.0])
  pen.global_alpha = 0.55
  trace_outline(pen, ghost.outline)
  fill(pen, if ghost.postmark is none { stamp_tint } else { ring_tint })
  stroke(pen, ink, 1.2, dashes: [3.0, 4.0])
  pen.restore()
}
