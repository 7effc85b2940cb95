import ../rules/geometry { point, vector }
import ../rules/parcels { parcels }
import ../rules/placement { Bounds }
import ../rules/round { Degrees }
import ./camera
import ./lens { Lens, Turn }
import ./sight { radius_of }

// This face is upright, and leans back so far that it looks half as tall.
const leaning = Projection {
  origin: point(0.0, 0.0),
  right: point(100.0, 0.0),
  up: point(0.0, -50.0),
  normal: vector(0.0, 0.87, 0.5),
  nearness: 0.0,
}

expect aim_of(point(0.0, 30.0), leaning, 200.0) is none
expect aim_of(point(0.0, 84.0), leaning, 200.0) == Aim { degrees: 0, power: 25 }
expect aim_of(point(35.0, 0.0), leaning, 200.0) == Aim { degrees: 270, power: 1 }
expect aim_of(point(-400.0, 200.0), leaning, 200.0) == Aim { degrees: 45, power: 100 }

test "a pull toward a near edge of the window reaches full power sooner" {
  (window, ball) = (point(800.0, 600.0), point(700.0, 144.0))
  stretches = [point(0.0, -50.0), point(50.0, 0.0), point(0.0, 50.0), point(-30.0, 40.0)].map(
    pull => stretch_within(window, ball + pull, pull, 170.0)
  )
  expect stretches == [100.0, 56.0, 170.0, 170.0]
}

// A window, and its stage. These are the tightest below the ball, to each side and above it.
const windows = [
  (point(568.0, 320.0), Bounds { low: point(12.0, 174.0), high: point(241.0, 314.0) }),
  (point(704.0, 320.0), Bounds { low: point(12.0, 192.0), high: point(299.0, 314.0) }),
  (point(568.0, 500.0), Bounds { low: point(12.0, 174.0), high: point(241.0, 494.0) }),
  (point(320.0, 900.0), Bounds { low: point(12.0, 200.0), high: point(308.0, 560.0) }),
  (point(1280.0, 800.0), Bounds { low: point(305.0, 51.0), high: point(975.0, 502.0) }),
]

// How far the ball is from 10 pixels short of the window's edge, this way.
fn room_from(ball: Point, way: Point, window: Point) -> F64 {
  edges = (way.map(rate => 1.0.copysign(rate)) * (window / 2.0 - 10.0) + window / 2.0 - ball) / way
  min(edges.x.abs(), edges.y.abs())
}

fn power_at(pull: Point, ball: Point, window: Point) -> Int {
  aim_of(pull, leaning, stretch_within(window, ball + pull, pull, 49.0))?.power else 0
}

test "wherever the ball is and however it's turned, a pull any way goes from nothing to 100%" (
  putt: Aim,
  yaw: i8,
  pitch: i8,
  way: Degrees,
) {
  direction = angle.direction(way * angle.degree)
  for parcel in parcels {
    var round = parcel.round_by(:ordinary)
    _ = round.putt(putt)
    (solid, lie) = (parcel.course.solid, round.lie)
    at = solid.faces[lie.face].frame.in_space(lie.at)
    turn = camera.pushed(Turn.identity(), point(F64(yaw), F64(pitch)) * 0.025)
    for (window, stage) in windows {
      scale = min(stage.extent().x, stage.extent().y) / 2.0 / radius_of(solid)
      ball = Lens { turn, center: stage.middle(), scale }.pixel_of(at)
      room = room_from(ball, direction, window)
      expect power_at(direction * room, ball, window) == 100

      // Near the ball it's called off, and then no pixel adds more than 5%.
      powers = List.filled_by(90, i => power_at(direction * F64(i), ball, window))
      expect powers[..=18].all(power => power == 0)
      expect every i in 1..90 { 0 <= powers[i] - powers[i - 1] <= 5 }
    }
  }
}
