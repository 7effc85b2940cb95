// The ball: what lies ahead of it on its face, and how it gets onto the next one.
import ./angle { Angle }
import ./geometry { Place, Point, Way, hair, is_way, slack }
import ./solid { Side, Solid }

part proofs/ball

pub const ball_radius = 0.06

// A ball runs directly into a corner if its center would pass at most this far from it.
pub const corner_margin = 0.025

// Round numbers can put a ball exactly at that margin. Rounding would then let it by on one face,
// and stop it on the next, so the test for a direct hit allows a hair more.
const widest_hit = corner_margin + hair

// The hardest putt sets off at 4. As with a Place, the limit is for the proofs.
pub type Speed = F64 where 0.0 <= it <= 10.0

// How much speed a surface takes from the ball in a second.
pub type Drag = F64 where 0.26 <= it <= 10.0

// No ball rolls this far, even at the most speed and with the least drag.
pub const farthest = 200.0

// Proofs can't follow a sine, so it's checked of each ball that its direction has length 1.
pub data Ball { face: Size, at: Place, heading: Angle, speed: Speed = 0.0 }
  where is_way(angle.direction(heading))

// A place on the parcel.
pub data Spot { face: Size, at: Place }

pub fn Ball.spot(self) -> Spot { Spot { face: @face, at: @at } }

pub fn Ball.direction(self) -> Point { angle.direction(@heading) }

pub fn Ball.ahead(self, distance: F64) -> Point { @at + @direction() * distance }

// Friction takes `drag` off the speed each second, so a ball slows evenly.
pub fn Ball.speed_after(self, distance: F64, drag: Drag) -> F64 {
  claim if 0.0 <= distance <= farthest { 0.0 <= result <= @speed + slack }

  max(@speed * @speed - 2.0 * drag * distance, 0.0).sqrt()
}

pub fn Ball.distance_to_rest(self, drag: Drag) -> F64 {
  claim 0.0 <= result <= farthest and @speed_after(result, drag) <= slack
  claim every gone: F64 {
    if 0.0 <= gone <= result { has_speed_for(self, gone, drag) }
  }

  @speed * @speed / (2.0 * drag)
}

// Friction doesn't stop the ball before it has gone this far.
pub spec fn has_speed_for(ball: Ball, distance: F64, drag: Drag) -> Bool {
  2.0 * drag * distance <= ball.speed * ball.speed + slack
}

// How far a point is to the left of a side, which is where its face is.
pub spec fn left_of(side: Side, at: Point) -> F64 { side.along().cross(at - side.from) }

// After going this far, the ball has got to the side, and is heading out over it.
pub spec fn reaches(side: Side, ball: Ball, distance: F64) -> Bool {
  left_of(side, ball.ahead(distance)) <= slack and ball.direction().cross(side.along()) > 0.0
}

// At no point on its way is the ball beyond the side. If it starts there, it gets no further.
pub spec fn stays_within(side: Side, ball: Ball, distance: F64) -> Bool {
  every gone: F64 {
    if 0.0 <= gone <= distance and gone <= farthest { is_within(side, ball, gone) }
  }
}

pub spec fn is_within(side: Side, ball: Ball, gone: F64) -> Bool {
  left_of(side, ball.ahead(gone)) >= min(left_of(side, ball.at), 0.0) - slack
}

// This is none if the ball is running along the side, or away from it.
pub fn Ball.distance_to_side(self, side: Side) -> F64? {
  claim if result is some(distance) {
    distance >= 0.0 and (distance > farthest or reaches(side, self, distance))
  }

  claim stays_within(side, self, result else F64.infinity())

  closing = @direction().cross(side.along())
  proof nearing(self, side, closing)
  if closing < hair { return none }
  max(side.depth_of(@at) / closing, 0.0)
}

// After going this far, the ball is heading directly into the corner and touching it. Unless it
// started out nearer, it has only just touched.
pub spec fn runs_into(corner: Place, ball: Ball, distance: F64) -> Bool {
  toward = corner - ball.ahead(distance)
  toward.length() <= ball_radius + slack
    and (distance == 0.0 or toward.length() >= ball_radius - slack)
    and ball.direction().dot(toward) >= -slack
    and ball.direction().cross(toward).abs() <= corner_margin + slack
}

// That's so after this distance, and also up to a hair before it.
pub spec fn runs_into_about(corner: Place, ball: Ball, distance: F64) -> Bool {
  every gone: F64 {
    if 0.0 <= gone <= distance <= gone + hair { runs_into(corner, ball, gone) }
  }
}

// At no point on its way does the ball's center come within the margin of the corner. If it starts
// there, it gets no nearer.
pub spec fn stays_clear_of(corner: Place, ball: Ball, distance: F64) -> Bool {
  every gone: F64 {
    if 0.0 <= gone <= distance { is_clear_of(corner, ball, gone) }
  }
}

pub spec fn is_clear_of(corner: Place, ball: Ball, gone: F64) -> Bool {
  least = min(corner_margin * corner_margin, (corner - ball.at).length_squared())
  (corner - ball.ahead(gone)).length_squared() >= least - slack
}

// How far the ball goes before its rim touches a corner that it's running directly into.
pub fn Ball.distance_to_corner(self, corner: Place) -> F64? {
  claim if result is some(distance) {
    0.0 <= distance <= farthest and runs_into_about(corner, self, distance)
  }

  claim stays_clear_of(corner, self, result else farthest)

  (ahead, wide) = (@direction().dot(corner - @at), @direction().cross(corner - @at))
  if ahead <= 0.0 or wide.abs() > widest_hit {
    proof missing(self, corner, farthest)
    return none
  }

  distance = max(ahead - (ball_radius * ball_radius - wide * wide).sqrt(), 0.0)
  proof touching(self, corner, distance)
  distance
}

// `after` is on the side's twin, and as far along their edge as `before` is.
pub spec fn is_same_place(side: Side, twin: Side, before: Point, after: Point) -> Bool {
  left_of(twin, after).abs() <= slack
    and (twin.along().dot(twin.to - after) - side.along().dot(before - side.from)).abs() <= slack
}

// The rule of the edge: `after` is on the face beyond the side, at the same place on that edge as
// `before`, with the same speed and the same angle to it. The far face sees the edge running the
// opposite way.
pub spec fn is_fair_crossing(solid: Solid, side: Side, before: Ball, after: Ball) -> Bool {
  beyond = solid.faces.get(side.neighbor) else return false
  twin = beyond.sides.get(side.twin) else return false
  after.face == side.neighbor
    and is_same_place(side, twin, before.at, after.at)
    and identical(after.speed, before.speed)
    and angle.between(angle.opposite(twin.bearing), after.heading)
      == angle.between(side.bearing, before.heading)
}

// Takes a ball that has reached this side of its face onto the next face.
pub fn Ball.over(self, side: Side, solid: Solid) -> Ball {
  claim is_fair_crossing(solid, side, self, result)

  twin = solid.twin_of(side)
  from_start = (@at - side.from).dot(side.along())
  proof coming_out(@at, side.from, side.along(), twin.from, twin.to, twin.along())
  Ball {
    face: side.neighbor,
    at: twin.to - twin.along() * from_start,
    heading: angle.wrapped(@heading + turn_over(side, twin)),
    speed: @speed,
  }
}

// How much the coordinates of the face beyond an edge are turned from those of the face before it.
pub fn turn_over(side: Side, twin: Side) -> Angle {
  angle.between(side.bearing, angle.opposite(twin.bearing))
}
