// What can be seen of a solid, and in what order to paint it.
import ../rules/ball { Spot }
import ../rules/geometry { Vector, vector }
import ../rules/solid { Face, Solid }
import ./lens { Lens, Turn, toward_viewer }

// The direction in the solid's own space that points at the viewer.
pub fn eye_of(turn: Turn) -> Vector { turn.inverse().rotate(toward_viewer) }

// Whether a point on a face is turned away from the eye, or has another face in front of it.
pub fn is_hidden(solid: Solid, face: Size, at: Vector, eye: Vector) -> Bool {
  solid.faces[face].frame.normal.dot(eye) <= 0.0 or solid.faces.any(other => blocks(other, at, eye))
}

pub fn is_out_of_sight(solid: Solid, spot: Spot, lens: Lens) -> Bool {
  is_hidden(solid, spot.face, solid.faces[spot.face].frame.in_space(spot.at), eye_of(lens.turn))
}

fn blocks(face: Face, from: Vector, eye: Vector) -> Bool {
  closing = face.frame.normal.dot(eye)
  if closing <= 0.0 { return false }
  distance = (face.frame.origin - from).dot(face.frame.normal) / closing
  distance > 1e-6 and face.depth_of(face.frame.flatten(from + eye * distance)) > 0.0
}

// Whether a face looks straight at another, as the walls of a hole do.
pub fn is_in_hole(solid: Solid, face: Size) -> Bool {
  frame = solid.faces[face].frame
  is_hidden(solid, face, frame.origin, frame.normal)
}

// The faces that are turned toward the viewer, from back to front. Nothing can cover a face on the
// outside of the solid, so those come last.
pub fn painting_order(solid: Solid, lens: Lens) -> List<Size> {
  List
    .filled_by(solid.faces.size, number => Size(number))
    .filter(number => lens.project(solid.faces[number].frame).faces_viewer())
    .sorted_by(number => {
      face = solid.faces[number]
      (is_outermost(solid, face), lens.project(face.frame).nearness)
    })
}

fn is_outermost(solid: Solid, face: Face) -> Bool {
  solid.faces.all(other => (other.frame.origin - face.frame.origin).dot(face.frame.normal) < 1e-6)
}

// The radius of a ball that the solid can turn inside.
pub fn radius_of(solid: Solid) -> F64 {
  var radius = 0.0
  for face in solid.faces {
    for corner in face.corners() { radius = max(radius, face.frame.in_space(corner).length()) }
  }

  radius
}
