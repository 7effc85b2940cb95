// Points on a face and in space.
import vectors { Vec2, Vec3 }

// A place or a step on a flat face, seen from outside the parcel, with y up.
pub type Point = Vec2<F64>

// A place or a step in space, with y up and z toward the viewer.
pub type Vector = Vec3<F64>

// Lengths that differ by less than this differ only by rounding. A parcel is about 2 units long.
pub const hair = 1e-9

// How far rounding may put a ball from where a claim says that it is. It's far less than a pixel.
pub const slack = 1e-6

// A point that a ball or a corner can be at. No face comes near this limit, but proofs about
// rounding need one.
pub type Place = Point where it.x.abs() <= 10.0 and it.y.abs() <= 10.0

// A step of length 1.
pub type Way = Point where is_way(it)

pub fn is_way(step: Point) -> Bool {
  step.x.abs() <= 2.0 and step.y.abs() <= 2.0 and (step.length_squared() - 1.0).abs() <= 1e-14
}

pub fn point(x: F64, y: F64) -> Point { Point { x, y } }

pub fn vector(x: F64, y: F64, z: F64) -> Vector { Vector { x, y, z } }

pub fn middle_of(points: [Vector]) -> Vector {
  var total = vector(0.0, 0.0, 0.0)
  for each_point in points { total += each_point }
  total / F64(points.size)
}
