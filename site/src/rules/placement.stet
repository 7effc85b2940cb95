// Ways to lay a face down on a flat table.
import ./angle { Angle }
import ./geometry { Point, point }

// A turn about the origin, and then a shift.
pub data Placement { turn: Angle = 0, shift: Point = point(0.0, 0.0) }

pub fn Placement.apply(self, at: Point) -> Point { at.rotate(angle.direction(@turn)) + @shift }

pub fn Placement.followed_by(self, next: Placement) -> Placement {
  Placement { turn: angle.wrapped(@turn + next.turn), shift: next.apply(@shift) }
}

// The placement that turns by `turn`, and puts `from` at `to`.
pub fn Placement.pinning(from: Point, to: Point, turn: Angle) -> Placement {
  Placement { turn, shift: to - Placement { turn }.apply(from) }
}

// Whether two convex outlines, which go counterclockwise, do more than touch.
pub fn outlines_overlap(first: [Point], second: [Point]) -> Bool {
  not has_side_clear_of(first, second) and not has_side_clear_of(second, first)
}

fn has_side_clear_of(outline: [Point], other: [Point]) -> Bool {
  for i, from in outline {
    side = outline[(i + 1) % outline.size] - from
    if other.all(at => side.cross(at - from) < 1e-6) { return true }
  }

  false
}

test "triangles that share a side don't overlap, but a triangle overlaps itself" {
  lower = [point(0.0, 0.0), point(1.0, 0.0), point(0.0, 1.0)]
  upper = [point(1.0, 0.0), point(1.0, 1.0), point(0.0, 1.0)]
  expect not outlines_overlap(lower, upper) and outlines_overlap(lower, lower)
  expect outlines_overlap(lower, upper.map(at => at - 0.1))
}
