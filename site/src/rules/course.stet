// A course is a solid with its tape, its string and its stamp.
import ./angle { Angle }
import ./ball { Ball, Drag, Spot, ball_radius, farthest }
import ./geometry { Point, Vector, Way, hair, point }
import ./solid { Face, Solid }

const tape_width = 0.42
pub const string_width = 0.045
pub const stamp_size = point(0.42, 0.5)

pub fn stamp_corners(center: Point) -> List<Point> {
  [point(-0.5, -0.5), point(0.5, -0.5), point(0.5, 0.5), point(-0.5, 0.5)].map(
    corner => center + corner * stamp_size
  )
}

pub table Surface | drag: Drag {
  paper           | 0.8
  tape            | 0.3
  stamp           | 5.0
}

// Tape or string goes all the way round a parcel, wherever a plane cuts it. The plane is at right
// angles to `axis`, and `offset` from the middle.
pub data Loop { axis: Vector, offset: F64 = 0.0 }

// The part of a face that's within `reach` of a straight line. The line is `offset` from the
// origin, in the direction `across`.
pub data Band { across: Way, offset: F64, reach: F64 }

// The part of a string that lies on one face. `number` says which of the course's strings it is,
// and `band` is where the ball would touch it.
pub data Strand { number: Size, band: Band }

// What lies on one face.
pub data Wrapping { tapes: List<Band>, strings: List<Strand> }

pub data Course { solid: Solid, wrappings: List<Wrapping>, stamp: Spot }
  where wrappings.size == solid.faces.size

pub fn Course.new(
  take solid: Solid,
  stamp: Spot,
  tapes: [Loop] = [],
  strings: [Loop] = [],
) -> Course {
  wrappings = solid.faces.map(face => Wrapping {
    tapes: tapes.filter_map(tape => tape.band_on(face, tape_width / 2.0)),
    strings: strands_on(face, strings),
  })

  Course { solid, wrappings, stamp }
}

fn strands_on(face: Face, strings: [Loop]) -> List<Strand> {
  var strands = List<Strand>()
  for number, string in strings {
    band = string.band_on(face, string_width / 2.0 + ball_radius) else continue
    strands.push(Strand { number, band })
  }

  strands
}

// Thickness is measured in space, so the bands on two faces meet exactly at the edge between them.
fn Loop.band_on(self, face: Face, thickness: F64) -> Band? {
  axis = @axis.normalize_or_zero()
  slope = point(axis.dot(face.frame.right), axis.dot(face.frame.up))
  steepness = slope.length()
  if steepness < hair { return none }

  offset = (@offset - axis.dot(face.frame.origin)) / steepness
  band = Band { across: slope / steepness, offset, reach: thickness / steepness }
  gaps = face.corners().map(corner => band.gap_to(corner))
  if gaps.all(gap => gap > band.reach) or gaps.all(gap => gap < -band.reach) { return none }
  band
}

// How far a point is from the band's middle line, with a sign that says on which side.
pub fn Band.gap_to(self, at: Point) -> F64 { @across.dot(at) - @offset }

pub fn Band.covers(self, at: Point) -> Bool { @gap_to(at).abs() <= @reach }

// How far the ball goes before it's `gap` from the middle line. A line that it's already on doesn't
// count.
pub fn Band.distance_to_gap(self, ball: Ball, gap: F64) -> F64? {
  closing = @across.dot(ball.direction())
  if closing.abs() < hair { return none }
  distance = (gap - @gap_to(ball.at)) / closing
  if distance > hair { distance } else { none }
}

// For a ball that's heading toward the middle line, how far it goes before it's in the band. That's
// 0 if it's there already.
pub fn Band.distance_to_touch(self, ball: Ball) -> F64? {
  claim if result is some(distance) { 0.0 <= distance <= farthest }

  gap = @gap_to(ball.at)
  closing = -gap.sign() * @across.dot(ball.direction())
  if closing < hair or gap.abs() <= hair { return none }
  distance = max((gap.abs() - @reach) / closing, 0.0)
  if 0.0 <= distance <= farthest { distance } else { none }
}

// The heading of a ball that has bounced off the band, as light does off a mirror.
pub fn Band.mirrored(self, heading: Angle) -> Angle {
  angle.wrapped(2 * angle.of(@across.perpendicular()) - heading)
}

// The stamp is where these two bands overlap.
fn Course.stamp_bands(self) -> List<Band> {
  [
    Band { across: point(1.0, 0.0), offset: @stamp.at.x, reach: stamp_size.x / 2.0 },
    Band { across: point(0.0, 1.0), offset: @stamp.at.y, reach: stamp_size.y / 2.0 },
  ]
}

pub fn Course.is_on_stamp(self, face: Size, at: Point) -> Bool {
  face == @stamp.face and @stamp_bands().all(band => band.covers(at))
}

pub fn Course.surface_at(self, face: Size, at: Point) -> Surface {
  if @is_on_stamp(face, at) { return :stamp }
  if @wrappings[face].tapes.any(tape => tape.covers(at)) { :tape } else { :paper }
}

// The surface of a face changes only at the borders of these bands.
pub fn Course.surface_bands(self, face: Size) -> List<Band> {
  tapes = @wrappings[face].tapes
  if face == @stamp.face { tapes + @stamp_bands() } else { tapes }
}
