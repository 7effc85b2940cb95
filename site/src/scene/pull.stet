// Aiming by pulling back from the ball, as with a catapult.
import ../rules/angle
import ../rules/geometry { Point }
import ../rules/round { Aim, degrees_of }
import ./lens { Projection }

// A press this many pixels from the ball takes hold of it, and letting go this near does nothing.
pub const grip_radius = 34.0

const least_stretch = 40.0

// A finger can't get much nearer than this to the edge of the screen.
const margin = 10.0

// `pull` goes from the ball to the pointer, and `stretch` is how many pixels past the grip give
// full power. The ball sets off straight away from the pointer as that's seen, however the face
// slants.
pub fn aim_of(pull: Point, face: Projection, stretch: F64) -> Aim? {
  if pull.length() <= grip_radius { return none }
  power = ((pull.length() - grip_radius) / stretch * 100.0).ceil().to_int_clamped(1, 100)
  Aim { degrees: degrees_of(angle.of(face.step_for(-pull))), power }
}

// The stretch for a pull that has reached `pointer`, in a window of this extent. It's the usual one
// unless the window's edge is in the way, since full power has to be within reach.
pub fn stretch_within(window: Point, pointer: Point, pull: Point, usual: F64) -> F64 {
  (ball, direction) = (pointer - pull, pull.normalize_or_zero())
  room = min(room_along(ball.x, direction.x, window.x), room_along(ball.y, direction.y, window.y))
  (room - grip_radius).clamp(least_stretch, max(usual, least_stretch))
}

fn room_along(from: F64, rate: F64, extent: F64) -> F64 {
  if rate == 0.0 { return F64.infinity() }
  if rate > 0.0 { (extent - margin - from) / rate } else { (margin - from) / rate }
}
