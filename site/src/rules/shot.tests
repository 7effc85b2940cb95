import sim
import tasks
import ./angle { Angle, degree }
import ./ball { Spot, ball_radius, corner_margin }
import ./course { Loop }
import ./geometry { hair, point, vector }
import ./shapes

const cube = shapes.box(2.0, 2.0, 2.0)
const stamp = Spot { face: cube.face_named("Bottom"), at: point(0.0, 0.0) }
const upright = Loop { axis: vector(1.0, 0.0, 0.0), offset: 0.5 }
const level = Loop { axis: vector(0.0, 1.0, 0.0) }

pub const bare_cube = Course(cube, stamp)
const tied_cube = Course(cube, stamp, strings: [upright])

// Every shape, with slanting tape and two strings that cross.
pub const busy_courses = shapes.samples.map(solid => {
  slanting = Loop { axis: vector(1.0, 1.0, 1.0) }
  crossing = Loop { axis: vector(0.0, 0.0, 1.0), offset: 0.2 }
  Course(solid, Spot { ..stamp, face: 2 }, tapes: [slanting], strings: [upright, crossing])
})

// Strikes the ball from the middle of the first face, hard enough to go `range` on paper.
pub fn putt(course: Course, degrees: Int, range: F64) -> Shot {
  speed = (1.6 * range).sqrt()
  Shot(course, Ball { face: 0, at: point(0.0, 0.0), heading: degrees * degree, speed })
}

pub fn any_putt(course: Course, heading: Angle, force: u8) -> Shot {
  Shot(course, Ball { face: 0, at: point(0.0, 0.0), heading, speed: F64(force) / 50.0 })
}

fn ends_at(shot: Shot, face: Str, x: F64, y: F64) -> Bool {
  finish = shot.finish()
  cube.faces[finish.face].name == face and (finish.at - point(x, y)).length() < 1e-6
}

test "a straight shot goes right round a cube, and comes back from the other side" {
  expect ends_at(putt(bare_cube, 0, 2.5), "Right", 0.5, 0.0)
  expect ends_at(putt(bare_cube, 0, 7.5), "Front", -0.5, 0.0)
}

test "a slanting shot lands where it would on a flat net" {
  // This goes 2 to the right and 2 / √3 up. That's across the right face and just onto the top.
  expect ends_at(putt(bare_cube, 30, 4.0 / 3.0.sqrt()), "Top", 2.0 - 2.0 / 3.0.sqrt(), 0.0)
}

test "a shot that runs directly into a corner stops against it" {
  shot = putt(bare_cube, 45, 9.0)
  touching = 1.0 - ball_radius / 2.0.sqrt()
  expect shot.legs.size == 1 and shot.last_leg().event == :corner
  expect ends_at(shot, "Front", touching, touching)
}

test "a shot that's short of a corner, or wide of it, isn't stopped by it" {
  expect putt(bare_cube, 45, 1.0).last_leg().event == :rest
  expect putt(bare_cube, 47, 3.0).last_leg().event == :rest
}

test "a ball at a corner can leave in any direction but into it" {
  cornered = putt(bare_cube, 45, 9.0).finish()
  degrees = each(0..360)
  shot = Shot(bare_cube, Ball { ..cornered, heading: degrees * degree, speed: 1.0 })
  expect (shot.last_leg().event == :corner) == (21 <= degrees <= 69)
}

test "tape carries the ball further, and the stamp's gum holds it back" {
  expect ends_at(putt(Course(cube, stamp, tapes: [level]), 0, 0.9), "Right", 0.4, 0.0)

  // The stamp begins 1.75 away. The 1.25 of range that's left is worth only 0.2 on the gum.
  expect ends_at(putt(bare_cube, 270, 3.0), "Bottom", 0.0, 0.05)
}

test "a slow ball bounces off string" {
  // It touches at x = 0.4175, and keeps 9/16 of the range that it had left.
  expect ends_at(putt(tied_cube, 0, 1.4175), "Front", 0.4175 - 0.5625, 0.0)
}

test "a fast ball hops string if it meets it squarely, but not if it glances" {
  // It hops at x = 0.5, and keeps 16/25 of the range that it had left.
  expect ends_at(putt(tied_cube, 0, 3.0), "Right", 0.1, 0.0)
  expect putt(tied_cube, 60, 3.0).legs[0].event is :bounce(_)
}

test "a slow ball that's aimed at a knot bounces off both strings" {
  knotted = Course(cube, stamp, strings: [upright, Loop { ..level, offset: 0.5 }])
  expect putt(knotted, 45, 1.5).finish().heading == 225 * degree
}

test "a fast ball that's aimed at the very middle of a knot hops each string" {
  knotted = Course(cube, stamp, strings: [upright, Loop { ..level, offset: 0.5 }])
  expect putt(knotted, 45, 9.0).legs.map(leg => leg.event) == [:hop(1), :hop(0), :corner]
}

test "a ball stays on the parcel, clear of corners, and never speeds up" (
  heading: Angle,
  force: u8,
) {
  for course in busy_courses {
    var speed = F64.infinity()
    for leg in any_putt(course, heading, force).legs {
      (face, end) = (course.solid.faces[leg.start.face], leg.end())
      expect face.depth_of(leg.start.at) > -hair and face.depth_of(end.at) > -hair
      expect face.corners().all(corner => (corner - end.at).length() > corner_margin - hair)
      expect end.speed <= leg.start.speed <= speed
      speed = end.speed
    }
  }
}

test "a shot that's played backward retraces its path" (heading: Angle, force: u8) {
  for solid in shapes.samples {
    course = Course(solid, Spot { face: 0, at: point(9.0, 9.0) })
    there = any_putt(course, heading, force)
    if there.last_leg().event == :corner { continue }
    (finish, speed) = (there.finish(), there.legs[0].start.speed)
    back = Shot(course, Ball { ..finish, heading: angle.opposite(finish.heading), speed })
    expect back.finish().face == 0 and back.finish().at.length() < 1e-6
  }
}

test "a shot with far too many legs panics, and doesn't go on" {
  // This would go round and round the tape, over 1,666 edges.
  die = Course(shapes.box(0.1, 0.1, 0.1), stamp, tapes: [level])
  expect putt(die, 0, 26.0).legs.size == 694
  sim.allow_panics(1)
  expect tasks.isolated(() => putt(die, 0, 62.5)) fails tasks.StopReport { .. }
}
