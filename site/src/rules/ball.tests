import ./angle { degree }
import ./geometry { Vector, point }
import ./shapes
import ./solid { Frame }

const cube = shapes.box(2.0, 2.0, 2.0)

fn ball_at(x: F64, y: F64, degrees: Int) -> Ball {
  Ball { face: 0, at: point(x, y), heading: degrees * degree, speed: 2.0 }
}

fn velocity(ball: Ball, frame: Frame) -> Vector {
  (frame.in_space(ball.direction()) - frame.origin) * ball.speed
}

test "friction slows the ball evenly" {
  ball = ball_at(0.0, 0.0, 0)
  expect ball.distance_to_rest(0.5) == 4.0
  expect ball.speed_after(3.0, 0.5) == 1.0
}

test "only a side that the ball is heading for is ahead of it" {
  distances = cube.faces[0].sides.map(side => ball_at(0.25, 0.0, 0).distance_to_side(side))
  expect distances == [none, some(0.75), none, none]
}

test "a corner is ahead only of a ball that's aimed directly at it" {
  corner = point(1.0, 1.0)
  distance = ball_at(0.0, 0.0, 45).distance_to_corner(corner) else panic("it missed")
  expect distance.is_near(2.0.sqrt() - ball_radius, hair)
  expect ball_at(0.0, 0.0, 47).distance_to_corner(corner) is none
  expect ball_at(0.0, 0.0, 225).distance_to_corner(corner) is none
}

// This measures in space, so it doesn't rely on the bearings as the claim does.
test "crossing any edge keeps the ball's place, its speed and its angle" (heading: Angle) {
  for solid in shapes.samples {
    for number, face in solid.faces {
      for side in face.sides {
        before = Ball { face: number, at: side.from.mix(side.to, 0.3), heading, speed: 2.0 }
        after = before.over(side, solid)
        (near, far) = (face.frame, solid.faces[after.face].frame)
        edge = (near.in_space(side.to) - near.in_space(side.from)).normalize_or_zero()
        (coming, going) = (velocity(before, near), velocity(after, far))
        expect (near.in_space(before.at) - far.in_space(after.at)).length() < hair
        expect coming.dot(edge).is_near(going.dot(edge), hair)
        expect coming.cross(edge).dot(near.normal).is_near(going.cross(edge).dot(far.normal), hair)
      }
    }
  }
}
