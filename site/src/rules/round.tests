// Whole rounds on the nine parcels, with every putt judged by the referee.
import ./parcels { parcels }
import ./playing { Stroke, aim_for, judged_putt }

test "every putt of a round keeps the rules" (strokes: List<Stroke>) {
  for parcel in parcels {
    var round = parcel.round_by(:ordinary)
    for stroke in strokes { _ = judged_putt(parcel, edit round, aim_for(round, stroke)) }
  }
}

test "the aim that's offered after a corner always moves the ball" (strokes: List<Stroke>) {
  for parcel in parcels {
    var round = parcel.round_by(:ordinary)
    for stroke in strokes {
      aim = aim_for(round, stroke)
      shot = round.putt(aim)?.shot else break
      if shot.last_leg().event != :corner { continue }
      offered = aim.following(shot)
      turn = angle.between(shot.finish().heading, offered.heading())
      expect round.preview(offered).legs.any(leg => leg.length > slack)
      expect (turn - angle.half_turn).abs() <= degree / 2
    }
  }
}

// Round numbers often run out exactly at an edge.
test "putts of every power at round angles from the tee keep the rules" {
  parcel = parcels[each(0..parcels.size)]
  for degrees in 0..360 by 30 {
    for power in 1..=100 {
      var round = parcel.round_by(:ordinary)
      _ = judged_putt(parcel, edit round, Aim { degrees, power })
    }
  }
}
