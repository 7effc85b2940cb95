// How the faces of a strip peel off the parcel, open out and settle on the mat.
import extra/space { Pose }
import ../rules/angle
import ../rules/bounds { Bounds }
import ../rules/geometry { Point, point }
import ../rules/solid { Frame, Solid }
import ../rules/strip { Panel, bounds_of }
import ./lens { Lens, Projection, spin, square_on, swing }

// Maps the strip's table onto the canvas, with `middle` at the pixel `center`.
pub data Fit { middle: Point, center: Point, scale: F64 }

// Makes the strip as large as the area allows.
pub fn Fit.new(panels: [Panel], solid: Solid, area: Bounds) -> Fit {
  bounds = bounds_of(panels, solid)
  scales = area.extent() / bounds.extent()
  Fit { middle: bounds.middle(), center: area.middle(), scale: min(scales.x, scales.y) }
}

pub fn Fit.pixel_of(self, at: Point) -> Point { @center + (at - @middle) * point(@scale, -@scale) }

// How each panel is seen, from where the parcel has it when `progress` is 0, to flat on the mat
// when it's 1. Each piece of the strip hangs from its last face, which is the nearest to the ball.
pub fn projections(
  panels: [Panel],
  solid: Solid,
  stage: Lens,
  fit: Fit,
  progress: F64,
) -> List<Projection> {
  (openness, travel) = (ease(progress / 0.9), ease((progress - 0.1) / 0.75))
  var seen = List<Projection>(), carrier = stage, pose = Pose<F64>.identity()
  for i, panel in reverse panels {
    frame = solid.faces[panel.visit.face].frame
    if i + 1 < panels.size and panels[i + 1].hinge is some(hinge) {
      next = solid.faces[panels[i + 1].visit.face].frame
      turn = swing(frame.normal, next.normal, openness)
      pin = next.in_space(hinge.from)
      pose = pose.times(Pose { turn, at: pin - turn.rotate(pin) })
    } else {
      carrier = between(stage, flat_lens(panel, frame, fit), travel)
      pose = Pose<F64>.identity()
    }

    seen.push(carrier.project(moved(frame, pose)))
  }

  seen.reversed()
}

fn ease(share: F64) -> F64 {
  within = share.clamp(0.0, 1.0)
  within * within * (3.0 - 2.0 * within)
}

// The lens that shows a face of the parcel just where its panel lies on the mat.
fn flat_lens(panel: Panel, frame: Frame, fit: Fit) -> Lens {
  Lens {
    turn: spin(angle.radians(panel.placement.turn)).times(square_on(frame)),
    pivot: frame.origin,
    center: fit.pixel_of(panel.placement.shift),
    scale: fit.scale,
  }
}

fn between(from: Lens, to: Lens, share: F64) -> Lens {
  Lens {
    turn: from.turn.slerp(to.turn, share),
    pivot: to.pivot,
    center: from.pixel_of(to.pivot).mix(to.center, share),
    scale: from.scale + (to.scale - from.scale) * share,
  }
}

fn moved(frame: Frame, pose: Pose<F64>) -> Frame {
  Frame {
    origin: pose.transform_point(frame.origin),
    right: pose.turn.rotate(frame.right),
    up: pose.turn.rotate(frame.up),
    normal: pose.turn.rotate(frame.normal),
  }
}
