// How the parcel turns: by itself to follow the ball, or under the player's hand.
import extra/space { Quat, angle_between }
import ../rules/ball { Spot }
import ../rules/geometry { Point, Vector, vector }
import ../rules/shot { Shot }
import ../rules/solid { Solid }
import ./lens { Turn, spin, square_on, swing, toward_viewer }
import ./playback
import ./sight { eye_of, is_in_hole }

// The parcel should turn until its direction `focus` points at the viewer. A greater `haste` gets
// it there sooner.
pub data Goal { focus: Vector, haste: F64 }

// This tips the spot's end of its face well toward the viewer. That brings it near the middle of
// the stage, where there's room to pull back from the ball in any direction.
pub fn showing(solid: Solid, spot: Spot, turn: Turn) -> Goal {
  tip = spot.at.normalize_or_zero() * 0.6
  Goal { focus: view_of(solid, spot.face, tip, turn), haste: 4.0 }
}

// This looks a moment ahead, so that the parcel is already turning when the ball gets to an edge.
pub fn following(solid: Solid, shot: Shot, time: F64, turn: Turn) -> Goal {
  var focus = vector(0.0, 0.0, 0.0)
  for step in -5..=10 {
    ball = playback.ball_at(shot, time + F64(step) * 0.035)
    weight = 1.0 / F64(2 + (step - 2).abs())
    focus += view_of(solid, ball.face, ball.at * 0.2, turn) * weight
  }

  Goal { focus, haste: 10.0 }
}

// The direction to see a face from, moved off square by `tip` to show what's beyond its edges. The
// wall of a hole is seen through whichever end is nearer the eye, and it's tipped the other way, to
// see past the walls beside it.
fn view_of(solid: Solid, face: Size, tip: Point, turn: Turn) -> Vector {
  frame = solid.faces[face].frame
  var aside = frame.in_space(tip) - frame.origin
  if is_in_hole(solid, face) {
    aside = vector(0.0, 1.0.copysign(eye_of(turn).y), 0.0) - aside * 0.3
  }

  (frame.normal + aside).normalize_or_zero()
}

// The turn after this much time. It's the shortest way, so the parcel never spins needlessly.
pub fn Goal.approach(self, turn: Turn, seconds: F64) -> Turn {
  share = 1.0 - (-@haste * seconds).exp()
  turned(turn, swing(turn.rotate(@focus), toward_viewer, share))
}

pub fn Goal.is_reached(self, turn: Turn) -> Bool {
  angle_between(turn.rotate(@focus), toward_viewer) < 0.004
}

// How a parcel is first seen: with the tee uppermost, and a little askew to show two more faces.
pub fn opening(solid: Solid, tee: Spot) -> Turn {
  askew = spin(-0.5).times(square_on(solid.faces[tee.face].frame))
  focus = askew.rotate(view_of(solid, tee.face, tee.at * 0.2, askew))
  turned(askew, swing(focus, vector(0.0, 0.57, 0.82), 1.0))
}

// Rolls the parcel as if its near side were pushed this far across the screen, in radians.
pub fn pushed(turn: Turn, push: Point) -> Turn {
  turned(turn, Quat.from_rotation_vector(vector(push.y, push.x, 0.0)))
}

// Rounding would slowly stretch a turn that's changed every frame, unless it's normalized.
fn turned(turn: Turn, further: Turn) -> Turn { further.times(turn).normalize() else turn }
