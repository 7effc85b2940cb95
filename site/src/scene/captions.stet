// A caption says what a ghost is, as in "stamp, behind". This has its words, its size and its
// place. All of it is in pixels, and each outline is convex, and the same when it's turned half
// round.
import ../rules/bounds { Bounds }
import ../rules/geometry { Point, point }
import ../words { ring_name }
import ./targets { Target }

// A caption is two lines, with a halo round each letter.
pub const font = "bold 11px system-ui, sans-serif"
pub const line_height = 12.0
pub const halo_width = 4.0

// In that font, neither "stamp," nor "behind" is wider than this, and a line's baseline is this far
// below its middle.
const line_width = 44.0
pub const baseline_drop = 4.0

// What a caption takes up, with a pixel to spare all round.
const extent = point(line_width + halo_width, 2.0 * line_height) + 2.0

// A pin is a line from a caption to the middle of its ghost, which may be edge on and hard to see.
pub const pin_width = 3.0

pub data Caption { lines: (Text, Text), area: Bounds, pinned_to: Point? }

// The sides of a ghost that its caption may go on, best first.
const sides = [
  point(0.0, 1.0), point(0.0, -1.0), point(1.0, 0.0), point(-1.0, 0.0),
  point(1.0, 1.0), point(-1.0, 1.0), point(1.0, -1.0), point(-1.0, -1.0),
  point(3.0, 1.0), point(-3.0, 1.0), point(3.0, -1.0), point(-3.0, -1.0),
]

// A caption for each ghost that has room on the stage. None covers what's `in_play`, another
// caption or another target. The earlier ghost has the first choice of place.
pub fn captions_of(targets: [Target], in_play: [Bounds], stage: Bounds) -> List<Caption> {
  var captions = List<Caption>()
  for ghost in targets {
    if not ghost.is_ghost { continue }
    others = targets.filter(it => it.postmark != ghost.postmark).map(it => it.outline)
    taken = in_play + captions.map(caption => caption.area)
    area = place(ghost.outline, others, taken, stage) else continue
    captions.push(Caption { lines: lines_of(ghost), area, pinned_to: pin(ghost, area, in_play) })
  }

  captions
}

fn lines_of(ghost: Target) -> (Text, Text) {
  name = ghost.postmark.map(postmark => ring_name(postmark)) else "stamp"
  ("{name},", "behind")
}

// Where a caption's pin ends. It's left out sooner than cover what's `in_play`.
fn pin(ghost: Target, caption: Bounds, in_play: [Bounds]) -> Point? {
  (from, to) = (caption.middle(), Bounds.around(ghost.outline).middle())
  area = Bounds.centered(from.mix(to, 0.5), (from - to).abs() + pin_width)
  if in_play.any(other => other.overlaps(area)) { none } else { to }
}

// The place for the caption of what's in `outline`, if there's one on the stage that covers
// nothing that's `taken`, and keeps away from the `others` that it could be thought to name.
fn place(outline: [Point], others: [List<Point>], taken: [Bounds], stage: Bounds) -> Bounds? {
  places_by(outline).map(at => Bounds.centered(at, extent)).first_where(caption => {
    stage.holds(caption)
      and not taken.any(area => area.overlaps(caption))
      and others.all(other => remoteness(other, caption.middle()) > 1.1)
  })
}

// A caption goes on its ghost if it would hide under a third of it. Or else it goes right beside
// it.
fn places_by(outline: [Point]) -> List<Point> {
  middle = Bounds.around(outline).middle()
  var places: List<Point> = if area_of(outline) > 3.0 * extent.x * extent.y { [middle] } else { [] }
  for side in sides {
    places.push(middle + side / remoteness(outline, middle + side))
  }

  places
}

fn area_of(outline: [Point]) -> F64 {
  var twice = 0.0
  for i, corner in outline { twice += corner.cross(outline[(i + 1) % outline.size]) }
  twice.abs() / 2.0
}

// How far a caption that's centered on `at` is from the outline's middle, where 1 is just touching
// the outline. Two convex shapes are apart if there's a gap along a side of either.
fn remoteness(outline: [Point], at: Point) -> F64 {
  bounds = Bounds.around(outline)
  step = at - bounds.middle()
  upright = step.abs() / ((bounds.extent() + extent) / 2.0)
  var most = max(upright.x, upright.y)
  for i, corner in outline {
    across = (outline[(i + 1) % outline.size] - corner).perpendicular()
    reach = across.dot(corner - bounds.middle()).abs() + across.abs().dot(extent / 2.0)
    if reach > 0.0 { most = max(most, across.dot(step).abs() / reach) }
  }

  most
}
