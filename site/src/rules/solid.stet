// A solid is a set of flat, convex faces that are joined along their sides. Each face has flat
// coordinates of its own, and the ball only ever moves in those.
import ./angle { Angle }
import ./geometry { Place, Point, Vector, hair, is_way, middle_of, point }

// A face as a shape describes it. Its corners go counterclockwise as seen from outside, starting
// with the side that's at the bottom when its name is upright.
pub data Outline { name: Text, corners: List<Vector> }

// An edge of the solid, as one of its two faces sees it. The other is `neighbor`, where the same
// edge is side number `twin` and runs the other way.
pub data Side { from: Place, to: Place, bearing: Angle, neighbor: Size, twin: Size }
  where (to - from).length_squared() >= 0.001

// Where a face's coordinates lie in space. The origin is the middle of the face.
pub data Frame { origin: Vector, right: Vector, up: Vector, normal: Vector }

pub data Face { name: Text, frame: Frame, sides: List<Side> }

// The proofs about shots take a solid's word for its shape, so that's checked when it's made. The
// parcels are constants, and one that's out of shape stops the build.
pub data Solid { faces: List<Face> } where is_closed(faces) and is_in_shape(faces)

// Whether every side leads to a side of some other face.
fn is_closed(faces: [Face]) -> Bool {
  every number, face in faces {
    face.sides.all(side => {
      side.neighbor != number
        and side.neighbor < faces.size
        and side.twin < faces[side.neighbor].sides.size
    })
  }
}

fn is_in_shape(faces: [Face]) -> Bool {
  faces.all(face => {
    is_square(face.frame)
      and face.corners().all(corner => face.depth_of(corner).abs() < hair)
      and face.sides.all(side => is_joined(face, side, faces))
  })
}

// Whether lengths and angles on the face are the same in space, and not mirrored.
fn is_square(frame: Frame) -> Bool {
  frame.right.length().is_near(1.0, hair)
    and frame.up.length().is_near(1.0, hair)
    and frame.right.dot(frame.up).abs() < hair
    and (frame.right.cross(frame.up) - frame.normal).length() < hair
}

// Whether a side runs the way that its bearing says, and its twin is the same edge in space.
fn is_joined(face: Face, side: Side, faces: [Face]) -> Bool {
  other = faces[side.neighbor]
  twin = other.sides[side.twin]
  (angle.direction(side.bearing) - side.along()).length() < hair
    and (face.frame.in_space(side.from) - other.frame.in_space(twin.to)).length() < hair
    and (face.frame.in_space(side.to) - other.frame.in_space(twin.from)).length() < hair
}

// Joins the outlines wherever two of them share a pair of corners.
pub fn Solid.new(outlines: [Outline]) -> Solid {
  Solid { faces: outlines.map(outline => joined_face(outline, outlines)) }
}

fn joined_face(outline: Outline, outlines: [Outline]) -> Face {
  frame = frame_of(outline.corners)
  sides = List.filled_by(outline.corners.size, number => {
    (start, end) = outline.ends(number)
    (neighbor, twin) = find_side(outlines, end, start)
    (from, to) = (frame.flatten(start), frame.flatten(end))
    Side { from, to, bearing: angle.of(to - from), neighbor, twin }
  })

  Face { name: outline.name, frame, sides }
}

fn Outline.ends(self, side: Size) -> (Vector, Vector) {
  (@corners[side], @corners[(side + 1) % @corners.size])
}

fn find_side(outlines: [Outline], from: Vector, to: Vector) -> (Size, Size) {
  for face, outline in outlines {
    for side in 0..outline.corners.size {
      if outline.ends(side) == (from, to) { return (face, side) }
    }
  }

  panic("the solid has a gap")
}

fn frame_of(corners: [Vector]) -> Frame {
  right = (corners[1] - corners[0]).normalize_or_zero()
  normal = right.cross(corners[2] - corners[1]).normalize_or_zero()
  Frame { origin: middle_of(corners), right, up: normal.cross(right), normal }
}

pub fn Frame.in_space(self, at: Point) -> Vector { @origin + @right * at.x + @up * at.y }

pub fn Frame.flatten(self, at: Vector) -> Point {
  point((at - @origin).dot(@right), (at - @origin).dot(@up))
}

// The step of length 1 that runs along this side.
pub fn Side.along(self) -> Point {
  claim is_way(result)
  claim result.cross(@to - @from).abs() <= hair and result.dot(@to - @from) > 0.0

  step = @to - @from
  prove 0.001 <= step.length_squared() <= 801.0
  prove 0.03 <= step.length() <= 29.0
  step.normalize_or_zero()
}

// How far inside its face a point is from this side. It's negative beyond the side.
pub fn Side.depth_of(self, at: Point) -> F64 { @along().cross(at - @from) }

// How far a point is from the nearest side. It's negative off the face.
pub fn Face.depth_of(self, at: Point) -> F64 {
  var least = F64.infinity()
  for side in @sides { least = min(least, side.depth_of(at)) }
  least
}

pub fn Face.corners(self) -> List<Point> { @sides.map(side => side.from) }

pub fn Solid.twin_of(self, side: Side) -> Side { @faces[side.neighbor].sides[side.twin] }

pub fn Solid.face_named(self, name: Str) -> Size {
  @faces.find_where(face => face.name == name) else panic("no face is named {name}")
}
