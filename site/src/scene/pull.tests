import ../rules/geometry { point, vector }

// This face is upright, and leans back so far that it looks half as tall.
const leaning = Projection {
  origin: point(0.0, 0.0),
  right: point(100.0, 0.0),
  up: point(0.0, -50.0),
  normal: vector(0.0, 0.87, 0.5),
  nearness: 0.0,
}

expect aim_of(point(0.0, 30.0), leaning, 200.0) is none
expect aim_of(point(0.0, 84.0), leaning, 200.0) == Aim { degrees: 0, power: 25 }
expect aim_of(point(35.0, 0.0), leaning, 200.0) == Aim { degrees: 270, power: 1 }
expect aim_of(point(-400.0, 200.0), leaning, 200.0) == Aim { degrees: 45, power: 100 }

test "a pull toward a near edge of the window reaches full power sooner" {
  (window, ball) = (point(800.0, 600.0), point(700.0, 144.0))
  stretches = [point(0.0, -50.0), point(50.0, 0.0), point(0.0, 50.0), point(-30.0, 40.0)].map(
    pull => stretch_within(window, ball + pull, pull, 170.0)
  )
  expect stretches == [100.0, 56.0, 170.0, 170.0]
}
