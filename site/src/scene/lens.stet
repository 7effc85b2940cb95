// How things in space appear on the canvas. There's no perspective, so each face is just a
// stretched copy of its flat self, which the canvas can draw directly.
import extra/space { Mat3, Quat }
import ../rules/geometry { Point, Vector, point, vector }
import ../rules/solid { Frame }

pub type Turn = Quat<F64>

pub const toward_viewer = vector(0.0, 0.0, 1.0)

// Space is turned about `pivot`, which appears at the pixel `center`. A unit is `scale` pixels.
pub data Lens { turn: Turn, pivot: Vector = vector(0.0, 0.0, 0.0), center: Point, scale: F64 }

// A face as it's seen. `origin`, `right` and `up` are in pixels, whose y goes down.
pub data Projection { origin: Point, right: Point, up: Point, normal: Vector, nearness: F64 }

pub fn Lens.pixel_of(self, at: Vector) -> Point { @center + @step_of(at - @pivot) }

fn Lens.step_of(self, step: Vector) -> Point {
  seen = @turn.rotate(step)
  point(seen.x, -seen.y) * @scale
}

pub fn Lens.project(self, frame: Frame) -> Projection {
  Projection {
    origin: @pixel_of(frame.origin),
    right: @step_of(frame.right),
    up: @step_of(frame.up),
    normal: @turn.rotate(frame.normal),
    nearness: @turn.rotate(frame.origin - @pivot).z,
  }
}

pub fn Projection.faces_viewer(self) -> Bool { @normal.z > 1e-4 }

fn Projection.step_of(self, step: Point) -> Point { @right * step.x + @up * step.y }

pub fn Projection.pixel_of(self, at: Point) -> Point { @origin + @step_of(at) }

// The step on the face that looks like this step in pixels. The face mustn't be edge on.
pub fn Projection.step_for(self, pixels: Point) -> Point {
  point(pixels.cross(@up), @right.cross(pixels)) / @right.cross(@up)
}

// The turn that shows a face square on, with its name upright.
pub fn square_on(frame: Frame) -> Turn {
  axes = Mat3 { x: frame.right, y: frame.up, z: frame.normal }
  (Quat.from_mat3(axes) else panic("a frame's axes are at right angles")).inverse()
}

// A turn that's counterclockwise on the screen.
pub fn spin(radians: F64) -> Turn { Quat.from_rotation_vector(toward_viewer * radians) }

// The given share of the shortest turn from one direction to another.
pub fn swing(from: Vector, to: Vector, share: F64) -> Turn {
  whole = Quat.rotation_between(from, to) else return Turn.identity()
  Turn.identity().slerp(whole, share)
}

test "a step on a slanting face can be read back from its pixels" {
  lens = Lens { turn: Quat.from_euler(:xyz, 0.5, 0.3, 2.0), center: point(9.0, 9.0), scale: 100.0 }
  (right, up) = (vector(1.0, 0.0, 0.0), vector(0.0, 1.0, 0.0))
  seen = lens.project(Frame { origin: toward_viewer, right, up, normal: toward_viewer })
  expect (seen.step_for(seen.step_of(point(0.3, -0.7))) - point(0.3, -0.7)).length() < 1e-9
}
