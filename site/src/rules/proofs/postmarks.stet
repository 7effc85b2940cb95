// Where a ball's line meets a ring, with its rounding. As for a corner, the ring's middle is so far
// ahead of the ball, and so far wide of its line.
part of postmarks

spec fn half_chord_at(wide: F64) -> F64 { (widest_reach * widest_reach - wide * wide).sqrt() }

// The ball passes wide of the ring, or has left it behind.
spec fn never_meets(ahead: F64, wide: F64) -> Bool {
  wide.abs() > widest_reach or ahead < -half_chord_at(wide)
}

spec fn entry_of(ahead: F64, wide: F64) -> F64 {
  if never_meets(ahead, wide) { F64.infinity() } else { max(ahead - half_chord_at(wide), 0.0) }
}

proof fn meeting(ball: Ball, middle: Place) {
  spec way = ball.direction()
  spec ahead = way.dot(middle - ball.at)
  spec wide = way.cross(middle - ball.at)
  spec entry = entry_of(ahead, wide)

  claim never_meets(ahead, wide) or (entry >= 0.0 and is_in_ring(middle, ball, entry))
  claim stays_out_of(middle, ball, entry)

  measure_place(ball.at, way, middle, 0.0)
  if not never_meets(ahead, wide) {
    entering_by_numbers(ahead, wide)
    measure_place(ball.at, way, middle, entry)
  }

  prove every gone: F64 {
    if 0.0 <= gone < entry and gone <= farthest { is_out_of_ring(middle, ball, gone) }
  } by {
    measure_place(ball.at, way, middle, gone)
    outside_by_numbers(ahead, wide, gone)
  }
}

proof fn entering_by_numbers(ahead: F64, wide: F64) {
  spec entry = entry_of(ahead, wide)

  require ahead.abs() <= 80.1, wide.abs() <= 80.1, not never_meets(ahead, wide)

  claim 0.0 <= entry <= 81.0
  claim 0.0 <= hypotenuse_squared(ahead - entry, wide) <= 0.0625 + 1e-7

  prove 0.0 <= half_chord_at(wide) <= 0.26
  chord_by_numbers(ahead - entry, wide)
}

proof fn chord_by_numbers(ahead: F64, wide: F64) {
  require wide.abs() <= widest_reach, ahead.abs() <= half_chord_at(wide) + hair
  claim 0.0 <= hypotenuse_squared(ahead, wide) <= 0.0625 + 1e-7
}

proof fn outside_by_numbers(ahead: F64, wide: F64, gone: F64) {
  require ahead.abs() <= 80.1, wide.abs() <= 80.1
  require 0.0 <= gone < entry_of(ahead, wide), gone <= farthest

  claim 0.0625 - 1e-7 <= hypotenuse_squared(ahead - gone, wide) <= 1e6
}
