// The geometry behind the ball's claims, with its rounding. The prover does best with a few plain
// numbers, so each argument first measures the ball's way, and then works with the measurements.
part of ball

pub spec fn hypotenuse_squared(a: F64, b: F64) -> F64 { a * a + b * b }

// A place, such as a corner or a ring's middle, is so far ahead of the ball, and so far wide of its
// line. Rolling changes only the first.
pub proof fn measure_place(at: Place, way: Way, place: Place, gone: F64) {
  require 0.0 <= gone <= farthest

  spec ahead = way.dot(place - at)
  spec wide = way.cross(place - at)
  spec toward = place - (at + way * gone)
  claim ahead.abs() <= 80.1 and wide.abs() <= 80.1
  claim (way.dot(toward) - (ahead - gone)).abs() <= 1e-11
  claim (way.cross(toward) - wide).abs() <= 1e-11
  claim 0.0 <= toward.length_squared() <= 1e6
  claim (toward.length_squared() - hypotenuse_squared(ahead - gone, wide)).abs() <= 1e-8
  claim 0.0 <= (place - at).length_squared() <= 1e6
  claim ((place - at).length_squared() - hypotenuse_squared(ahead, wide)).abs() <= 1e-8
}

// The ball is going away from the corner, or passes wide of it, or stops short of it.
spec fn misses(ahead: F64, wide: F64, distance: F64) -> Bool {
  ahead <= 0.0 or wide.abs() > widest_hit or distance == 0.0 or ahead - distance >= 0.054
}

proof fn missing(ball: Ball, corner: Place, distance: F64) {
  spec way = ball.direction()

  require distance <= farthest
  require misses(way.dot(corner - ball.at), way.cross(corner - ball.at), distance)

  claim stays_clear_of(corner, ball, distance)

  prove every gone: F64 {
    if 0.0 <= gone <= distance { is_clear_of(corner, ball, gone) }
  } by {
    missing_at(ball.at, way, corner, distance, gone)
  }
}

proof fn missing_at(at: Place, way: Way, corner: Place, distance: F64, gone: F64) {
  spec ahead = way.dot(corner - at)
  spec wide = way.cross(corner - at)
  spec first = (corner - at).length_squared()
  spec now = (corner - (at + way * gone)).length_squared()

  require 0.0 <= gone <= distance <= farthest, misses(ahead, wide, distance)

  claim now >= min(corner_margin * corner_margin, first) - slack

  measure_place(at, way, corner, gone)
  missing_by_numbers(ahead, wide, distance, gone, first, now)
}

proof fn missing_by_numbers(ahead: F64, wide: F64, distance: F64, gone: F64, first: F64, now: F64) {
  require ahead.abs() <= 80.1, wide.abs() <= 80.1, 0.0 <= first <= 1e6, 0.0 <= now <= 1e6
  require 0.0 <= gone <= distance <= farthest, misses(ahead, wide, distance)
  require (first - hypotenuse_squared(ahead, wide)).abs() <= 1e-8
  require (now - hypotenuse_squared(ahead - gone, wide)).abs() <= 1e-8
  claim now >= min(corner_margin * corner_margin, first) - slack

  if ahead <= 0.0 or distance == 0.0 {
    // It gets no nearer than it started.
    prove now >= first - slack
  } else if wide.abs() <= widest_hit {
    // It's on course for the corner, but that's still ahead by more than the margin.
    prove ahead - gone >= 0.05
  }
}

spec fn is_first_touch(ahead: F64, wide: F64, distance: F64) -> Bool {
  not (ahead <= 0.0 or wide.abs() > widest_hit)
    and identical(distance, max(ahead - (ball_radius * ball_radius - wide * wide).sqrt(), 0.0))
}

proof fn touching(ball: Ball, corner: Place, distance: F64) {
  spec way = ball.direction()
  spec ahead = way.dot(corner - ball.at)
  spec wide = way.cross(corner - ball.at)

  require is_first_touch(ahead, wide, distance)

  claim 0.0 <= distance <= farthest and runs_into_about(corner, ball, distance)
  claim stays_clear_of(corner, ball, distance)

  measure_place(ball.at, way, corner, 0.0)
  stopping_by_numbers(ahead, wide, distance)
  missing(ball, corner, distance)
  prove every gone: F64 {
    if 0.0 <= gone <= distance <= gone + hair { runs_into(corner, ball, gone) }
  } by {
    touching_at(ball, corner, distance, gone)
  }
}

proof fn touching_at(ball: Ball, corner: Place, distance: F64, gone: F64) {
  spec way = ball.direction()
  spec ahead = way.dot(corner - ball.at)
  spec wide = way.cross(corner - ball.at)
  spec toward = corner - ball.ahead(gone)

  require is_first_touch(ahead, wide, distance), 0.0 <= gone <= distance <= gone + hair

  claim runs_into(corner, ball, gone)

  measure_place(ball.at, way, corner, 0.0)
  stopping_by_numbers(ahead, wide, distance)
  touching_by_numbers(ahead, wide, distance, gone)
  measure_place(ball.at, way, corner, gone)
  root_by_numbers(hypotenuse_squared(ahead - gone, wide), toward.length_squared())
  heading_by_numbers(ahead - gone, wide, way.dot(toward), way.cross(toward))
}

proof fn stopping_by_numbers(ahead: F64, wide: F64, distance: F64) {
  require ahead.abs() <= 80.1, wide.abs() <= 80.1, is_first_touch(ahead, wide, distance)
  claim 0.0 <= distance <= 81.0 and misses(ahead, wide, distance)
}

proof fn touching_by_numbers(ahead: F64, wide: F64, distance: F64, gone: F64) {
  require ahead.abs() <= 80.1, wide.abs() <= 80.1, is_first_touch(ahead, wide, distance)
  require 0.0 <= gone <= distance <= gone + hair
  claim 0.0 <= ahead - gone <= 1.0 and wide.abs() <= widest_hit
  claim hypotenuse_squared(ahead - gone, wide) <= ball_radius * ball_radius + hair
  claim gone == 0.0 or hypotenuse_squared(ahead - gone, wide) >= ball_radius * ball_radius - hair

  rim_by_numbers(ahead - gone, wide)
}

// The corner is no further ahead than the rim, give or take rounding.
proof fn rim_by_numbers(ahead: F64, wide: F64) {
  require wide.abs() <= widest_hit
  require 0.0 <= ahead <= (ball_radius * ball_radius - wide * wide).sqrt() + 2.0 * hair
  claim hypotenuse_squared(ahead, wide) <= ball_radius * ball_radius + hair
}

proof fn root_by_numbers(estimate: F64, square: F64) {
  require 0.0 <= square <= 1e6, (square - estimate).abs() <= 1e-8
  require estimate <= ball_radius * ball_radius + hair
  claim square.sqrt() <= ball_radius + slack
  claim if estimate >= ball_radius * ball_radius - hair { square.sqrt() >= ball_radius - slack }
}

proof fn heading_by_numbers(ahead: F64, wide: F64, new_ahead: F64, new_wide: F64) {
  require 0.0 <= ahead <= 1.0, (new_ahead - ahead).abs() <= 1e-11
  require wide.abs() <= widest_hit, (new_wide - wide).abs() <= 1e-11
  claim new_ahead >= -slack and new_wide.abs() <= corner_margin + slack
}

// The ball is so deep inside a side, and each step takes it so much nearer.
proof fn measure_side(at: Place, way: Way, from: Place, along: Way, gone: F64) {
  require 0.0 <= gone <= farthest

  spec depth = along.cross(at - from)
  spec closing = way.cross(along)
  claim depth.abs() <= 80.1 and closing.abs() <= 8.1
  claim (along.cross(at + way * gone - from) - (depth - gone * closing)).abs() <= 1e-11
}

proof fn nearing(ball: Ball, side: Side, closing: F64) {
  spec way = ball.direction()
  spec along = side.along()
  spec depth = left_of(side, ball.at)
  spec distance = if closing < hair { F64.infinity() } else { max(depth / closing, 0.0) }

  require identical(closing, way.cross(along))

  claim distance >= 0.0 and (distance > farthest or reaches(side, ball, distance))
  claim stays_within(side, ball, distance)

  measure_side(ball.at, way, side.from, along, 0.0)
  if distance <= farthest {
    measure_side(ball.at, way, side.from, along, distance)
    reaching_by_numbers(depth, closing, left_of(side, ball.ahead(distance)))
  }

  prove every gone: F64 {
    if 0.0 <= gone <= distance and gone <= farthest { is_within(side, ball, gone) }
  } by {
    measure_side(ball.at, way, side.from, along, gone)
    staying_by_numbers(depth, closing, gone, left_of(side, ball.ahead(gone)))
  }
}

proof fn reaching_by_numbers(depth: F64, closing: F64, now: F64) {
  spec distance = max(depth / closing, 0.0)

  require depth.abs() <= 80.1, hair <= closing <= 8.1, distance <= farthest
  require (now - (depth - distance * closing)).abs() <= 1e-11

  claim now <= slack
}

proof fn staying_by_numbers(depth: F64, closing: F64, gone: F64, now: F64) {
  require depth.abs() <= 80.1, closing.abs() <= 8.1, 0.0 <= gone <= farthest
  require closing < hair or gone <= max(depth / closing, 0.0)
  require (now - (depth - gone * closing)).abs() <= 1e-11
  claim now >= min(depth, 0.0) - slack
}

proof fn coming_out(
  at: Place,
  from: Place,
  along: Way,
  twin_from: Place,
  twin_to: Place,
  back: Way,
) {
  spec after = twin_to - back * (at - from).dot(along)

  require back.cross(twin_to - twin_from).abs() <= hair

  claim back.cross(after - twin_from).abs() <= slack
  claim (back.dot(twin_to - after) - along.dot(at - from)).abs() <= slack
}
