// Aiming by pulling back from the ball, as with a catapult.
import ../rules/angle
import ../rules/geometry { Point }
import ../rules/round { Aim, degrees_of }
import ./lens { Projection }

// A press this many pixels from the ball takes hold of it.
pub const grip_radius = 34.0

// With less room than this past the grip, a pull has to begin inside it.
const short_stretch = 40.0

// A finger can't get much nearer than this to the edge of the screen.
const margin = 10.0

// A finger may move this far without meaning to.
const wobble = 8.0

// A pull does nothing for its first `slack` pixels, and `stretch` more give full power.
pub data Reach { slack: F64, stretch: F64 }

// `pull` goes from the ball to the pointer. The ball sets off straight away from the pointer as
// that's seen, however the face slants.
pub fn aim_of(pull: Point, face: Projection, reach: Reach) -> Aim? {
  if pull.length() <= reach.slack { return none }
  power = ((pull.length() - reach.slack) / reach.stretch * 100.0).ceil().to_int_clamped(1, 100)
  Aim { degrees: degrees_of(angle.of(face.step_for(-pull))), power }
}

// The reach of a pull from `ball`, in a window of this extent. It's the grip and then the `usual`
// stretch, unless the window's edge is in the way, since full power has to be within reach. `grasp`
// goes from the ball to where it was pressed, and letting go there never putts.
pub fn reach_within(window: Point, ball: Point, grasp: Point, pull: Point, usual: F64) -> Reach {
  direction = pull.normalize_or_zero()
  room = min(room_along(ball.x, direction.x, window.x), room_along(ball.y, direction.y, window.y))
  share = room * grip_radius / (grip_radius + short_stretch)
  slack = min(max(share, max(grasp.dot(direction), 0.0) + wobble), grip_radius)

  // A page that's been scrolled may leave no room at all.
  Reach { slack, stretch: (room - slack).clamp(1.0, max(usual, short_stretch)) }
}

fn room_along(from: F64, rate: F64, extent: F64) -> F64 {
  if rate == 0.0 { return F64.infinity() }
  if rate > 0.0 { (extent - margin - from) / rate } else { (margin - from) / rate }
}
