import ../rules/geometry { point }
import ../rules/parcels { parcels }
import ../rules/postmarks { inkings_of }
import ../rules/round { Aim }
import ../rules/shot { bare_cube, putt }

// This sets off at a speed of 4, and loses 0.8 of that each second.
const hardest = putt(bare_cube, 0, 10.0)

test "the ball slows evenly, however many edges it crosses" {
  expect duration(hardest).is_near(5.0, 1e-6)

  // After a second it has gone 3.6, which is nearly to the middle of the back.
  ball = ball_at(hardest, 1.0)
  expect ball.face == 2 and (ball.at - point(-0.4, 0.0)).length() < 1e-6
  expect ball.speed.is_near(3.2, 1e-6)
}

test "before a shot the ball is at its start, and afterward at its finish" {
  expect ball_at(hardest, -1.0).at == point(0.0, 0.0)
  expect ball_at(hardest, 9.0).at == hardest.finish().at
}

test "a shot can be cut off at a distance" {
  expect legs_within(hardest, 1.5).map(leg => (leg.start.face, leg.length)) == [(0, 1.0), (1, 0.5)]
  expect legs_within(hardest, 11.0) == hardest.legs
}

test "at the time of an inking, the ball is on the rim of its ring" (aim: Aim) {
  for parcel in parcels {
    shot = parcel.round_by(:registered).preview(aim)
    for collected in 0..3 {
      for inking in inkings_of(shot.legs, parcel.route, collected) {
        (ring, ball) = (parcel.route[inking.postmark], ball_at(shot, time_of(shot, inking)))
        expect ball.face == ring.face and (ball.at - ring.at).length().is_near(0.25, 1e-6)
        expect time_of(shot, inking) <= duration(shot)
      }
    }
  }
}
