// Angles are whole numbers, so that adding and subtracting them never rounds. That's what lets the
// ball keep exactly its angle to an edge.
import math { tau }
import ./geometry { Point, point }

pub const degree = 1_000_000_000
pub const half_turn = 180 * degree
pub const full_turn = 360 * degree

// Billionths of a degree, counterclockwise from the x axis.
pub type Angle = Int where 0 <= it < full_turn

pub fn wrapped(units: Int) -> Angle { units.floor_mod(full_turn) }

pub fn opposite(angle: Angle) -> Angle {
  claim result == angle + half_turn or result == angle - half_turn

  wrapped(angle + half_turn)
}

// How far `to` is counterclockwise of `from`.
pub fn between(from: Angle, to: Angle) -> Angle {
  claim from + result == to or from + result == to + full_turn

  wrapped(to - from)
}

pub fn radians(angle: Angle) -> F64 { F64(angle) / F64(full_turn) * tau }

// A step of length 1 at this angle.
pub fn direction(angle: Angle) -> Point { point(radians(angle).cos(), radians(angle).sin()) }

pub fn of(step: Point) -> Angle {
  turns = step.y.atan2(step.x) / tau
  wrapped((turns * F64(full_turn)).round().to_int() else panic("a step has to be a number"))
}

expect of(point(0.0, -2.0)) == 270 * degree
expect between(350 * degree, 10 * degree) == 20 * degree
expect opposite(270 * degree) == 90 * degree

test "an angle survives being turned into a direction and back" (angle: Angle) {
  expect of(direction(angle)) == angle
}
