import ../rules/parcels { parcels }
import ../rules/round { Aim, Round }
import ../rules/shot { bare_cube, putt }

// This crosses edges 1, 3 and 5 along, which it reaches after about 0.3, 1.1 and 2.2 seconds.
const lap = putt(bare_cube, 0, 6.0)

expect noises_between(lap, 0.0, 0.3) == []
expect noises_between(lap, 0.3, 1.2) == [:edge, :edge]
expect noises_between(lap, 1.2, 9.0) == [:edge]
expect noises_between(putt(bare_cube, 45, 6.0), 0.0, 9.0) == [:corner]

test "a putt into a corner that the ball is already touching is heard to hit it" {
  var round = Round(parcels[0].course, parcels[0].tee)
  aim = Aim { degrees: 315, power: 100 }
  _ = round.putt(aim)
  expect noises_between(round.preview(aim), 0.0, 9.0) == [:corner]
}
