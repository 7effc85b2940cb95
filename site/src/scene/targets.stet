// The rings and the stamp, as they're seen.
import math { tau }
import ../rules/ball { Spot }
import ../rules/course { stamp_corners }
import ../rules/geometry { Point, point }
import ../rules/postmarks { postmark_radius, standing_of }
import ../rules/round { Round }
import ../rules/solid { Solid }
import ./lens { Lens }
import ./sight { is_out_of_sight }

// A ring, or the stamp if `postmark` is none. A ghost is one that's out of sight, and shows through
// the parcel. The outline is in pixels.
pub data Target { spot: Spot, postmark: Size?, outline: List<Point>, is_ghost: Bool }

// Those that show once this many postmarks are collected, with the stamp last. Of those that are
// out of sight, only the next ring and the stamp do.
pub fn targets_of(round: Round, collected: Size, lens: Lens) -> List<Target> {
  (solid, stamp) = (round.course.solid, round.course.stamp)
  var targets = List<Target>()
  for postmark, spot in round.route {
    is_ghost = is_out_of_sight(solid, spot, lens)
    if is_ghost and standing_of(postmark, collected) != :next { continue }
    outline = seen_on(solid, spot.face, ring_outline(spot.at), lens)
    targets.push(Target { spot, postmark, outline, is_ghost })
  }

  targets.push(Target {
    spot: stamp,
    postmark: none,
    outline: seen_on(solid, stamp.face, stamp_corners(stamp.at), lens),
    is_ghost: is_out_of_sight(solid, stamp, lens),
  })

  targets
}

fn ring_outline(center: Point) -> List<Point> {
  List.filled_by(32, i => {
    around = F64(i) / 32.0 * tau
    center + point(around.cos(), around.sin()) * postmark_radius
  })
}

fn seen_on(solid: Solid, face: Size, points: [Point], lens: Lens) -> List<Point> {
  seen = lens.project(solid.faces[face].frame)
  points.map(at => seen.pixel_of(at))
}
