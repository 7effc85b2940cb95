import ./angle { degree }
import ./shapes

const cube = shapes.box(2.0, 2.0, 2.0)

test "a solid is out of shape if a bearing, a join, a corner or a frame is wrong" {
  var faces = copy cube.faces
  expect is_in_shape(faces)
  match each(0..5) {
    0 => faces[0].sides[0].bearing = degree
    1 => faces[0].sides[0].twin = (faces[0].sides[0].twin + 1) % 4
    2 => faces[0].sides[0].from = point(-0.5, -1.0)
    3 => faces[0].frame.origin.z += 0.001
    else => faces[0].frame.normal = -faces[0].frame.normal
  }

  expect not is_in_shape(faces)
}

test "a solid is out of shape if a face isn't convex" {
  plan = [(0.0, 0.0), (2.0, 0.0), (2.0, 2.0), (1.0, 0.5), (0.0, 2.0)]
  corners = plan.map(((x, y)) => geometry.vector(x, y, 0.0))
  sheet = [
    Outline { name: "Front", corners },
    Outline { name: "Back", corners: corners[..3].reversed() + corners[3..].reversed() },
  ]
  expect not is_in_shape(sheet.map(outline => joined_face(outline, sheet)))
}
