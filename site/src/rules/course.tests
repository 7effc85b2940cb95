import ./angle { degree }
import ./geometry { vector }
import ./shapes

const belt = Loop { axis: vector(0.0, 1.0, 0.0), offset: 0.5 }
const stamp = Spot { face: 0, at: point(0.5, 0.0) }
const taped_cube = Course(shapes.box(2.0, 2.0, 2.0), stamp, tapes: [belt])

// This lies between x = 0.4 and x = 0.6.
const upright = Band { across: point(1.0, 0.0), offset: 0.5, reach: 0.1 }

fn ball_at(x: F64, degrees: Int) -> Ball {
  Ball { face: 0, at: point(x, 0.0), heading: degrees * degree }
}

test "a belt of tape lies on the four walls, and not on the top or the bottom" {
  expect taped_cube.wrappings.map(wrapping => wrapping.tapes.size) == [1, 1, 1, 1, 0, 0]
  expect taped_cube.surface_at(2, point(0.0, 0.70)) == :tape
  expect taped_cube.surface_at(2, point(0.0, 0.72)) == :paper
  expect taped_cube.surface_at(2, point(0.0, 0.28)) == :paper
}

test "the stamp covers its rectangle, on its own face alone" {
  expect taped_cube.surface_at(0, point(0.70, -0.24)) == :stamp
  expect taped_cube.surface_at(0, point(0.72, 0.0)) == :paper
  expect taped_cube.surface_at(0, point(0.5, -0.26)) == :paper
  expect taped_cube.surface_at(1, point(0.5, 0.0)) == :paper
}

test "a ball touches a band from either side or from within it, but not going away" {
  expect (upright.distance_to_touch(ball_at(0.0, 60)) else 0.0).is_near(0.8, hair)
  expect (upright.distance_to_touch(ball_at(1.0, 180)) else 0.0).is_near(0.4, hair)
  expect upright.distance_to_touch(ball_at(0.4, 0)) is not none
  expect upright.distance_to_touch(ball_at(0.4, 180)) is none
  expect upright.distance_to_touch(ball_at(0.45, 0)) == some(0.0)
  expect upright.distance_to_touch(ball_at(0.45, 180)) is none
  expect upright.distance_to_touch(ball_at(0.5, each(0, 180))) is none
}

expect upright.mirrored(30 * degree) == 150 * degree

test "a slanting loop's bands meet at every edge" (place: u8) {
  slant = Loop { axis: vector(1.0, 0.4, 0.7), offset: 0.1 }
  for solid in shapes.samples {
    course = Course(solid, stamp, strings: [slant])
    for number, face in solid.faces {
      for side in face.sides {
        at = side.from.mix(side.to, F64(place) / 255.0)
        beyond = Ball { face: number, at, heading: 0 }.over(side, solid)
        expect course.wrappings[number].strings.any(string => string.band.covers(at))
          == course.wrappings[beyond.face].strings.any(string => string.band.covers(beyond.at))
      }
    }
  }
}
