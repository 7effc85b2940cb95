import ../rules/parcels { parcel_named, parcels }
import ../rules/round { Aim }
import ../rules/shot { bare_cube, putt }

// This crosses edges 1, 3 and 5 along, which it reaches after about 0.3, 1.1 and 2.2 seconds.
const lap = putt(bare_cube, 0, 6.0)

expect noises_between(lap, 0.0, 0.3) == []
expect noises_between(lap, 0.3, 1.2) == [:edge, :edge]
expect noises_between(lap, 1.2, 9.0) == [:edge]
expect noises_between(putt(bare_cube, 45, 6.0), 0.0, 9.0) == [:corner]

test "a putt into a corner that the ball is already touching is heard to hit it" {
  var round = parcel_named("The Small Box").round_by(:ordinary)
  aim = Aim { degrees: 315, power: 100 }
  _ = round.putt(aim)
  expect noises_between(round.preview(aim), 0.0, 9.0) == [:corner]
}

// Each aim is played twice, so that a ball that's stopped by a corner is putted into it again.
test "each edge, hop, bounce and corner is heard once, at any frame rate" (
  aims: List<Aim>,
  slowness: u8,
) {
  frame = 0.01 + F64(slowness) / 1000.0
  for parcel in parcels {
    var round = parcel.round_by(:ordinary)
    for aim in aims.flat_map(it => [it, it]) {
      shot = round.putt(aim)?.shot else break
      var heard = 0, time = 0.0
      while time <= playback.duration(shot) {
        heard += noises_between(shot, time, time + frame).size
        time += frame
      }

      expect heard == shot.legs.count(leg => leg.event is not (:seam | :rest))
    }
  }
}
