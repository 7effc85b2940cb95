import ./angle
import ./geometry { hair, point }

pub const samples: List<Solid> = [
  box(2.0, 1.0, 3.0),
  prism(3, 1.0, 2.0),
  prism(6, 1.0, 1.0),
  pyramid(3, 1.5, 2.0),
  pyramid(4, 1.5, 2.0),
  holed_box(3.0, 1.0, 1.0),
]

// Euler's count of corners, less edges, plus faces. It's 2 for a solid without a hole, and 0 with.
fn euler_count(solid: Solid) -> Int {
  var corners = List<Vector>()
  for face in solid.faces {
    for corner in face.corners().map(at => face.frame.in_space(at)) {
      if corners.all(known => (known - corner).length() > hair) { corners.push(corner) }
    }
  }

  corners.size - solid.faces.sum(face => face.sides.size) / 2 + solid.faces.size
}

expect samples.map(solid => solid.faces.size) == [6, 5, 8, 4, 5, 16]
expect samples.map(euler_count) == [2, 2, 2, 2, 2, 0]

test "the two sides of an edge lie in the same place, and run opposite ways" {
  solid = samples[each(0..samples.size)]
  for face in solid.faces {
    for side in face.sides {
      (twin, other) = (solid.twin_of(side), solid.faces[side.neighbor].frame)
      expect (face.frame.in_space(side.from) - other.in_space(twin.to)).length() < hair
      expect (face.frame.in_space(side.to) - other.in_space(twin.from)).length() < hair
      expect (angle.direction(side.bearing) - side.along()).length() < hair
    }
  }
}

test "every face is convex, surrounds its origin, and has a name of its own" {
  solid = samples[each(0..samples.size)]
  for number, face in solid.faces {
    expect face.corners().all(corner => face.depth_of(corner).abs() < hair)
    expect face.depth_of(point(0.0, 0.0)) > 0.1
    expect solid.face_named(face.name) == number
  }
}

test "a box's faces look the way that they're named" {
  solid = box(2.0, 1.0, 3.0)
  expect solid.faces.map(face => (face.name, face.frame.normal)) == [
    ("Front", vector(0.0, 0.0, 1.0)),
    ("Right", vector(1.0, 0.0, 0.0)),
    ("Back", vector(0.0, 0.0, -1.0)),
    ("Left", vector(-1.0, 0.0, 0.0)),
    ("Top", vector(0.0, 1.0, 0.0)),
    ("Bottom", vector(0.0, -1.0, 0.0)),
  ]
}
