const stage = Bounds { low: point(-200.0, -200.0), high: point(200.0, 200.0) }

fn square(middle: Point, half: F64) -> List<Point> {
  [point(-1.0, -1.0), point(1.0, -1.0), point(1.0, 1.0), point(-1.0, 1.0)].map(
    corner => middle + corner * half
  )
}

fn is_at(name: Bounds?, x: F64, y: F64) -> Bool {
  name is some(area) and (area.middle() - point(x, y)).length() < 1e-6
}

// A name is 50 by 26.
test "a name is on a large thing, and steps just off it for the ball or a dot" {
  large = square(point(0.0, 0.0), 40.0)
  (near, under) = (point(30.0, 0.0), point(20.0, 0.0))
  expect is_at(place(large, [], [Bounds.centered(near, point(8.0, 8.0))], stage), 0.0, 0.0)
  expect is_at(place(large, [], [Bounds.centered(under, point(8.0, 8.0))], stage), 0.0, 53.0)
}

test "a name is beside a small thing, on the first side that's free, or else it's left out" {
  small = square(point(0.0, 0.0), 10.0)
  var taken = List<Bounds>()
  for (x, y) in [(0.0, 23.0), (0.0, -23.0), (35.0, 0.0), (-35.0, 0.0)] {
    expect is_at(place(small, [], taken, stage), x, y)
    taken.push(Bounds.centered(point(x, y), point(40.0, 4.0)))
  }

  expect place(small, [], taken, stage) is none
}

test "a name keeps to the stage, and away from anything else that it could name" {
  expect is_at(place(square(point(0.0, 170.0), 10.0), [], [], stage), 0.0, 147.0)
  below = square(point(0.0, 47.0), 10.0)
  expect is_at(place(square(point(0.0, 0.0), 10.0), [below], [], stage), 0.0, -23.0)
}

test "a thing that's seen edge on is named too" {
  edge_on = [point(-20.0, 0.0), point(20.0, 0.0), point(20.0, 0.0), point(-20.0, 0.0)]
  expect is_at(place(edge_on, [], [], stage), 0.0, 13.0)
}
