import ../rules/bounds { Bounds }
import ../rules/geometry { point, vector }
import ../rules/parcels { parcels }
import ../rules/round { Degrees }
import ./camera
import ./framing { framing, windows }
import ./lens { Turn }
import ./sight { radius_of }

// This face is upright, and leans back so far that it looks half as tall.
const leaning = Projection {
  origin: point(0.0, 0.0),
  right: point(100.0, 0.0),
  up: point(0.0, -50.0),
  normal: vector(0.0, 0.87, 0.5),
  nearness: 0.0,
}

const roomy = Reach { slack: 34.0, stretch: 200.0 }
const dead_center = point(0.0, 0.0)

expect aim_of(point(0.0, 30.0), leaning, roomy) is none
expect aim_of(point(0.0, 84.0), leaning, roomy) == Aim { degrees: 0, power: 25 }
expect aim_of(point(35.0, 0.0), leaning, roomy) == Aim { degrees: 270, power: 1 }
expect aim_of(point(-400.0, 200.0), leaning, roomy) == Aim { degrees: 45, power: 100 }

test "a pull toward a near edge of the window reaches full power sooner" {
  (window, ball) = (point(800.0, 600.0), point(700.0, 144.0))
  reaches = [point(0.0, -50.0), point(50.0, 0.0), point(0.0, 50.0), point(-30.0, 40.0)].map(
    pull => reach_within(window, ball, dead_center, pull, 170.0)
  )
  expect reaches.map(it => it.stretch) == [100.0, 56.0, 170.0, 170.0]
  expect reaches.all(it => it.slack == 34.0)
}

// How far the ball is from 10 pixels short of the window's edge, this way.
fn room_from(ball: Point, way: Point, window: Point) -> F64 {
  edges = (way.map(rate => 1.0.copysign(rate)) * (window / 2.0 - 10.0) + window / 2.0 - ball) / way
  min(edges.x.abs(), edges.y.abs())
}

fn power_at(pull: Point, ball: Point, window: Point) -> Int {
  aim_of(pull, leaning, reach_within(window, ball, dead_center, pull, 49.0))?.power else 0
}

test "wherever the ball is and however it's turned, a pull any way goes from nothing to 100%" (
  putt: Aim,
  yaw: i8,
  pitch: i8,
  way: Degrees,
) {
  direction = angle.direction(way * angle.degree)
  for parcel in parcels {
    var round = parcel.round_by(:ordinary)
    _ = round.putt(putt)
    (solid, lie) = (parcel.course.solid, round.lie)
    at = solid.faces[lie.face].frame.in_space(lie.at)
    turn = camera.pushed(Turn.identity(), point(F64(yaw), F64(pitch)) * 0.025)
    for (window, stage) in windows {
      lens = framing(turn, radius_of(solid), at, stage, window)
      expect stage.holds(
        Bounds.centered(lens.center, point(1.999, 1.999) * radius_of(solid) * lens.scale)
      )
      ball = lens.pixel_of(at)
      room = room_from(ball, direction, window)
      expect power_at(direction * room, ball, window) == 100

      // Near the ball it's called off, and then no pixel adds more than 5%.
      powers = List.filled_by(90, i => power_at(direction * F64(i), ball, window))
      expect powers[..=18].all(power => power == 0)
      expect every i in 1..90 { 0 <= powers[i] - powers[i - 1] <= 5 }
    }
  }
}

test "wherever the ball is grasped, a wobble does nothing, and the edge gives full power" (
  way: Degrees,
  grasped: Degrees,
  distance: u8,
) {
  (window, ball) = (point(568.0, 320.0), point(50.0, 270.0))
  direction = angle.direction(way * angle.degree)
  grasp = angle.direction(grasped * angle.degree) * F64(distance % 35)
  (wobbled, longest) = (grasp + direction * 7.9, direction * room_from(ball, direction, window))
  powers = [wobbled, longest].map(
    pull => aim_of(pull, leaning, reach_within(window, ball, grasp, pull, 49.0))?.power
  )
  expect powers[0] is none or wobbled.length() > 34.0
  expect powers[1] == 100
}
