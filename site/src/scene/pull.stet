// Aiming by pulling back from the ball, as with a catapult.
import ../rules/angle
import ../rules/geometry { Point }
import ../rules/round { Aim, degrees_of }
import ./lens { Projection }

// A press this many pixels from the ball takes hold of it, and letting go this near does nothing.
pub const grip_radius = 34.0

// `pull` goes from the ball to the pointer, and `stretch` is how many pixels past the grip give
// full power. The ball sets off straight away from the pointer as that's seen, however the face
// slants.
pub fn aim_of(pull: Point, face: Projection, stretch: F64) -> Aim? {
  if pull.length() <= grip_radius { return none }
  power = ((pull.length() - grip_radius) / stretch * 100.0).ceil().to_int_clamped(1, 100)
  Aim { degrees: degrees_of(angle.of(face.step_for(-pull))), power }
}
