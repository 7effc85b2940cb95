import ../rules/angle { Angle }
import ../rules/shot { any_putt, busy_courses }
import ../rules/strip { unfold }

const mat = Bounds { low: point(10.0, 500.0), high: point(900.0, 700.0) }
const stage = Lens { turn: spin(1.0), center: point(400.0, 200.0), scale: 100.0 }

fn are_close(a: Point, b: Point) -> Bool { (a - b).length() < 0.001 }

test "panels start on the parcel, stay hinged, and end flat on the mat" (
  heading: Angle,
  force: u8,
) {
  for course in busy_courses {
    solid = course.solid
    panels = unfold(solid, any_putt(course, heading, force))
    fit = Fit(panels, solid, mat)
    [start, midway, end] = [0.0, 0.4, 1.0].map(at => projections(panels, solid, stage, fit, at))
      else panic("there are three moments")
    for i, panel in panels {
      face = solid.faces[panel.visit.face]
      for corner in face.corners() {
        flat = end[i].pixel_of(corner)
        expect are_close(start[i].pixel_of(corner), stage.pixel_of(face.frame.in_space(corner)))
        expect are_close(flat, fit.pixel_of(panel.placement.apply(corner)))
        expect are_close(flat, flat.max(mat.low).min(mat.high))
      }

      if panel.hinge is some(hinge) {
        before = midway[i - 1].pixel_of(solid.twin_of(hinge).to)
        expect are_close(midway[i].pixel_of(hinge.from), before)
      }
    }
  }
}
