// The parcel as it hangs over the table.
import browser
import ../rules/parcels { Parcel }
import ../rules/solid { Solid }
import ../scene/lens { Lens }
import ../scene/sight { painting_order, radius_of }
import ./face { draw_face }
import ./strokes { Pen }

// `markings` is given the number of each face in turn, to draw on it.
pub fn draw_parcel(pen: Pen, parcel: Parcel, lens: Lens, markings: fn(Size)) {
  solid = parcel.course.solid
  for number in painting_order(solid, lens) {
    draw_face(pen, parcel, number, lens.project(solid.faces[number].frame), () => markings(number))
  }
}

pub fn draw_shadow(pen: Pen, solid: Solid, lens: Lens) {
  radius = radius_of(solid) * lens.scale
  pen.save()
  pen.translate(lens.center.x, lens.center.y + radius * 0.92)
  pen.scale(radius, radius * 0.16)
  dusk = pen.create_radial_gradient(0, 0, 0, 0, 0, 1)
  dusk.add_color_stop(0, "rgb(0 8 14 / 0.5)")
  dusk.add_color_stop(1, "rgb(0 8 14 / 0)")
  pen.fill_style = dusk
  pen.fill_rect(-1, -1, 2, 2)
  pen.restore()
}
