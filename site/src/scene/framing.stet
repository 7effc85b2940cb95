// How large the parcel is on the stage, and where.
import ../rules/bounds { Bounds }
import ../rules/geometry { Point, Vector, point }
import ./lens { Lens, Turn }

// The ball is kept this far from the page's edges, which leaves room for a pull with soft putts in
// it.
const elbow_room = 50.0

// Shows a solid of this radius as large as the stage allows. But if that would leave the ball too
// near the bottom or a side of the page, it shrinks toward the far side of the stage, by just
// enough. At the top, the masthead leaves room.
pub fn framing(turn: Turn, radius: F64, ball: Vector, stage: Bounds, page: Point) -> Lens {
  half = min(stage.extent().x, stage.extent().y) / 2.0
  full = Lens { turn, center: stage.middle(), scale: half / radius }
  at = full.pixel_of(ball)
  wanted = point(max(at.x, elbow_room), at.y).min(page - elbow_room)

  // The ball moves with the center, and also comes nearer to it.
  shift = (wanted - at) / ((at - full.center).abs() / half + 1.0)
  Lens {
    turn,
    center: full.center + shift,
    scale: (half - max(shift.x.abs(), shift.y.abs())) / radius,
  }
}
