import ./angle { Angle, degree }
import ./geometry { point }
import ./referee { runs_of }
import ./shot { Shot, any_putt, bare_cube, busy_courses, putt }
import ./solid { Solid }

// At 0°, a putt goes from the middle of the cube's face 0 through the middles of faces 1, 2 and 3,
// which are 2 apart.
fn ring_at(face: Size, x: F64, y: F64) -> Spot { Spot { face, at: point(x, y) } }

fn in_middles(faces: [Size]) -> Route { faces.map(face => ring_at(face, 0.0, 0.0)) }

// Each postmark that a putt along that line collects, with the leg that it's on.
fn inked_by(range: F64, route: Route, collected: Size = 0) -> List<(Size, Size)> {
  inkings_of(putt(bare_cube, 0, range).legs, route, collected).map(it => (it.postmark, it.leg))
}

test "one putt can collect several postmarks, each as the ball's center gets to its ring" {
  inkings = inkings_of(putt(bare_cube, 0, 7.0).legs, in_middles([1, 2, 3]), 0)
  expect inkings.map(it => (it.postmark, it.leg)) == [(0, 1), (1, 2), (2, 3)]
  expect inkings.all(it => it.distance.is_near(0.75, slack))
}

test "a ring that's reached out of turn has to be reached again" {
  expect inked_by(7.0, in_middles([2, 1, 3])) == [(0, 2)]
  expect inked_by(10.0, in_middles([2, 1, 3])) == [(0, 2), (1, 5)]
}

test "a postmark that's been collected isn't collected again" {
  expect inked_by(10.0, in_middles([1, 2, 3]), collected: 2) == [(2, 3)]
  expect inked_by(10.0, in_middles([1, 2, 3]), collected: 3) == []
  expect inked_by(10.0, []) == []
}

test "a ball that stops exactly on a ring collects it, and one that's just short doesn't" {
  for tenths in 3..=10 {
    route: Route = [ring_at(1, F64(tenths) / 10.0 - 0.75, 0.0)]
    expect inked_by(1.0 + F64(tenths) / 10.0, route) == [(0, 1)]
    expect inked_by(0.9999 + F64(tenths) / 10.0, route) == []
  }
}

test "a ball that only touches a ring's side collects it, and one that's just wide doesn't" {
  side = each(-1.0, 1.0)
  expect inked_by(7.0, [ring_at(3, 0.1, side * 0.25)]) == [(0, 3)]
  expect inked_by(7.0, [ring_at(3, 0.1, side * 0.2501)]) == []
}

test "a ring behind the ball is collected only if the ball starts in it" {
  expect inked_by(0.5, [ring_at(0, -0.24, 0.0)]) == [(0, 0)]
  expect inked_by(0.5, [ring_at(0, -0.26, 0.0)]) == []
}

// A slow model, which follows the ball through space in tiny steps. It returns how far the ball has
// rolled as it gets within `radius` of each postmark in turn.
pub fn stepped(solid: Solid, shot: Shot, route: [Spot], radius: F64) -> List<F64> {
  var found = List<F64>(), rolled = 0.0
  for run in runs_of(solid, shot) {
    steps = (run.leg.length / 0.002).ceil().to_int_clamped(1, 100_000)
    for step in 0..=steps {
      ring = route.get(found.size) else return found
      if ring.face != run.leg.start.face { break }
      gone = run.leg.length * F64(step) / F64(steps)
      middle = solid.faces[ring.face].frame.in_space(ring.at)
      if (run.from + run.way * gone - middle).length() <= radius { found.push(rolled + gone) }
    }

    rolled += run.leg.length
  }

  found
}

// The rules find each postmark no sooner than the model does with a slightly wider ring, and no
// later than with a slightly narrower one.
pub fn judge_inkings(solid: Solid, shot: Shot, route: [Spot], inkings: [Inking]) {
  (soonest, latest) = (stepped(solid, shot, route, 0.2501), stepped(solid, shot, route, 0.2499))
  expect latest.size <= inkings.size <= soonest.size
  for i, inking in inkings {
    var rolled = inking.distance
    for leg in shot.legs[..inking.leg] { rolled += leg.length }
    expect rolled >= soonest[i] - 0.002
    if i < latest.size { expect rolled <= latest[i] }
  }
}

test "on any shape, the postmarks are collected where a slow model finds them" (
  heading: Angle,
  force: u8,
  shift: i8,
) {
  for course in busy_courses {
    shot = any_putt(course, heading, force)

    // These lie near the ball's own path, so that it hits some and misses others.
    var rings = List<Spot>()
    for leg in shot.legs[1..].reversed() {
      if rings.any(ring => ring.face == leg.start.face) { continue }
      at = leg.start.ahead(leg.length / 2.0) + point(F64(shift) / 300.0, 0.1)
      rings.insert(0, Spot { face: leg.start.face, at })
    }

    for collected in 0..=rings.size {
      judge_inkings(course.solid, shot, rings[collected..], inkings_of(shot.legs, rings, collected))
    }
  }
}
