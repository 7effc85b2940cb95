import extra/space { Quat }
import ../rules/geometry { point }
import ../rules/parcels { parcels }
import ../rules/shapes

const ring = shapes.holed_box(3.0, 1.0, 1.0)

test "only the four walls of a hole are in it" {
  in_hole = List.filled_by(16, face => face).filter(face => is_in_hole(ring, face))
  expect in_hole.map(face => ring.faces[face].name)
    == ["Inner front", "Inner right", "Inner back", "Inner left"]
}

expect radius_of(shapes.box(2.0, 4.0, 4.0)).is_near(3.0, 1e-9)

test "no face is painted over one that's in front of it" (yaw: u8, pitch: u8) {
  turn = Quat.from_euler(:yxz, F64(yaw) * 0.137, F64(pitch) * 0.137, 0.0)
  for parcel in parcels {
    solid = parcel.course.solid
    order = painting_order(solid, Lens { turn, center: point(0.0, 0.0), scale: 1.0 })
    for i, number in order {
      face = solid.faces[number]
      for at in face.corners().flat_map(corner => [corner * 0.5, corner * 0.97]) {
        in_space = face.frame.in_space(at)
        expect not order[..i].any(under => blocks(solid.faces[under], in_space, eye_of(turn)))
      }
    }
  }
}
