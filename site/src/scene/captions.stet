// Where the name of a hidden stamp or ring can go. All of this is in pixels, and each outline is
// convex, and the same when it's turned half round.
import ../rules/bounds { Bounds }
import ../rules/geometry { Point, point }

// What "stamp, behind" takes up, on its two lines and with its halo.
const extent = point(50.0, 26.0)

// The sides of a thing that its name may go on, best first.
const sides = [
  point(0.0, 1.0), point(0.0, -1.0), point(1.0, 0.0), point(-1.0, 0.0),
  point(1.0, 1.0), point(-1.0, 1.0), point(1.0, -1.0), point(-1.0, -1.0),
  point(3.0, 1.0), point(-3.0, 1.0), point(3.0, -1.0), point(-3.0, -1.0),
]

// The place for the name of what's in `outline`, if there's one on the stage that covers nothing
// that's `taken`, and keeps away from the `others` that it could be thought to name.
pub fn place(outline: [Point], others: [List<Point>], taken: [Bounds], stage: Bounds) -> Bounds? {
  places_by(outline).map(at => Bounds.centered(at, extent)).first_where(name => {
    stage.holds(name)
      and not taken.any(area => area.overlaps(name))
      and others.all(other => remoteness(other, name.middle()) > 1.1)
  })
}

// A name goes on its thing if it would hide under a third of it. Or else it goes right beside it.
fn places_by(outline: [Point]) -> List<Point> {
  middle = Bounds.around(outline).middle()
  var places: List<Point> = if area_of(outline) > 3.0 * extent.x * extent.y { [middle] } else { [] }
  for side in sides {
    places.push(middle + side / remoteness(outline, middle + side))
  }

  places
}

fn area_of(outline: [Point]) -> F64 {
  var twice = 0.0
  for i, corner in outline { twice += corner.cross(outline[(i + 1) % outline.size]) }
  twice.abs() / 2.0
}

// How far a name that's centered on `at` is from the outline's middle, where 1 is just touching the
// outline. Two convex shapes are apart if there's a gap along a side of either.
fn remoteness(outline: [Point], at: Point) -> F64 {
  bounds = Bounds.around(outline)
  step = at - bounds.middle()
  upright = step.abs() / ((bounds.extent() + extent) / 2.0)
  var most = max(upright.x, upright.y)
  for i, corner in outline {
    across = (outline[(i + 1) % outline.size] - corner).perpendicular()
    reach = across.dot(corner - bounds.middle()).abs() + across.abs().dot(extent / 2.0)
    if reach > 0.0 { most = max(most, across.dot(step).abs() / reach) }
  }

  most
}
