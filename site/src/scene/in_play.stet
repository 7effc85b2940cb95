// The ball and the aim's dots, as they're seen. No words may cover either.
import ../rules/ball { Spot, ball_radius }
import ../rules/bounds { Bounds }
import ../rules/geometry { Point, point }
import ../rules/shot { Leg }
import ../rules/solid { Solid }
import ./lens { Lens }

pub data Dot { spot: Spot, radius: F64 }

const dot_radius = 0.032
pub const dot_rim = 0.009
const widest_dot = dot_radius * 2.0 + dot_rim

// The aim's dots are evenly spaced along the whole guide, and they shrink toward its end.
pub fn dots_along(guide: [Leg]) -> List<Dot> {
  var total = 0.0
  for leg in guide { total += leg.length }
  var dots = List<Dot>(), travelled = 0.0, next_dot = 0.15
  for leg in guide {
    while next_dot <= travelled + leg.length {
      spot = Spot { face: leg.start.face, at: leg.start.ahead(next_dot - travelled) }
      dots.push(Dot { spot, radius: dot_radius - 0.014 * next_dot / total })
      next_dot += 0.11
    }

    travelled += leg.length
  }

  dots
}

// The pixel at the ball's center. `height` is how far the ball is off the paper, as it hops.
pub fn ball_center(solid: Solid, spot: Spot, height: F64, lens: Lens) -> Point {
  frame = solid.faces[spot.face].frame
  lens.pixel_of(frame.in_space(spot.at) + frame.normal * (ball_radius + height))
}

// The ball's radius in pixels.
pub fn ball_size(lens: Lens) -> F64 { ball_radius * lens.scale * 1.1 }

// The pixels that the ball takes up, centered on `ball`, and those of each dot that's painted.
pub fn ball_and_dots(solid: Solid, ball: Point, dots: [Dot], lens: Lens) -> List<Bounds> {
  var areas: List<Bounds> = [Bounds.centered(ball, point(2.0, 2.0) * ball_size(lens))]
  extent = point(widest_dot, widest_dot) * lens.scale
  for dot in dots {
    seen = lens.project(solid.faces[dot.spot.face].frame)
    if seen.faces_viewer() {
      areas.push(Bounds.centered(seen.pixel_of(dot.spot.at), extent))
    }
  }

  areas
}
