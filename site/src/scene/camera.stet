// How the parcel turns: by itself to follow the ball, or under the player's hand.
import extra/space { Quat, angle_between }
import ../rules/ball { Spot }
import ../rules/geometry { Point, Vector, vector }
import ../rules/shot { Shot }
import ../rules/solid { Solid }
import ./lens { Turn, spin, square_on, swing, toward_viewer }
import ./playback
import ./sight { eye_of, is_in_hole }

// A resting ball is seen from a little way off, like a putting green, so that the parcel looks
// solid.
const resting_lean = vector(0.0, 0.57, 0.82)

// The parcel should turn until its direction `focus` points along the screen's direction `lean`.
// A greater `haste` gets it there sooner.
pub data Goal { focus: Vector, lean: Vector, haste: F64 }

pub fn showing(solid: Solid, spot: Spot, turn: Turn) -> Goal {
  lean = if is_in_hole(solid, spot.face) { toward_viewer } else { resting_lean }
  Goal { focus: best_view(solid, spot, turn), lean, haste: 4.0 }
}

// This looks a moment ahead, so that the parcel is already turning when the ball gets to an edge.
pub fn following(solid: Solid, shot: Shot, time: F64, turn: Turn) -> Goal {
  var focus = vector(0.0, 0.0, 0.0)
  for step in -5..=10 {
    ball = playback.ball_at(shot, time + F64(step) * 0.035)
    weight = 1.0 / F64(2 + (step - 2).abs())
    focus += best_view(solid, ball.spot(), turn) * weight
  }

  Goal { focus, lean: toward_viewer, haste: 10.0 }
}

// The direction to see a spot from. It leans toward the nearest edges, to show what's beyond them.
// The wall of a hole is seen through whichever end is nearer the eye.
fn best_view(solid: Solid, spot: Spot, turn: Turn) -> Vector {
  frame = solid.faces[spot.face].frame
  lean = if is_in_hole(solid, spot.face) {
    vector(0.0, 1.0.copysign(eye_of(turn).y), 0.0)
  } else {
    (frame.in_space(spot.at) - frame.origin) * 0.2
  }

  (frame.normal + lean).normalize_or_zero()
}

// The turn after this much time. It's the shortest way, so the parcel never spins needlessly.
pub fn Goal.approach(self, turn: Turn, seconds: F64) -> Turn {
  share = 1.0 - (-@haste * seconds).exp()
  turned(turn, swing(turn.rotate(@focus), @lean, share))
}

pub fn Goal.is_reached(self, turn: Turn) -> Bool {
  angle_between(turn.rotate(@focus), @lean) < 0.004
}

// How a parcel is first seen: with the tee uppermost, and a little askew to show two more faces.
pub fn opening(solid: Solid, tee: Spot) -> Turn {
  askew = spin(-0.5).times(square_on(solid.faces[tee.face].frame))
  showing(solid, tee, askew).approach(askew, 60.0)
}

// Rolls the parcel as if its near side were pushed this far across the screen, in radians.
pub fn pushed(turn: Turn, push: Point) -> Turn {
  turned(turn, Quat.from_rotation_vector(vector(push.y, push.x, 0.0)))
}

// Rounding would slowly stretch a turn that's changed every frame, unless it's normalized.
fn turned(turn: Turn, further: Turn) -> Turn { further.times(turn).normalize() else turn }
