import ../rules/geometry { point }
import ../rules/parcels { parcel_named, parcels }
import ../rules/round { Aim }
import ./sight { is_hidden }

fn is_seen(solid: Solid, spot: Spot, turn: Turn) -> Bool {
  at = solid.faces[spot.face].frame.in_space(spot.at)
  not is_hidden(solid, spot.face, at, eye_of(turn))
}

fn settled(solid: Solid, spot: Spot, start: Turn) -> Turn {
  var turn = start
  for _ in 0..60 { turn = showing(solid, spot, turn).approach(turn, 0.05) }
  expect showing(solid, spot, turn).is_reached(turn)
  turn
}

test "each parcel opens with its ball in sight and its stamp hidden, until that's looked for" {
  parcel = parcels[each(0..parcels.size)]
  (solid, stamp) = (parcel.course.solid, parcel.course.stamp)
  turn = opening(solid, parcel.tee)
  expect is_seen(solid, parcel.tee, turn) and not is_seen(solid, stamp, turn)
  expect is_seen(solid, stamp, settled(solid, stamp, turn))
}

test "wherever the ball stops, the parcel settles with it in sight" (aim: Aim) {
  for parcel in parcels {
    var round = parcel.round_by(:ordinary)
    _ = round.putt(aim)
    solid = parcel.course.solid
    expect is_seen(solid, round.lie, settled(solid, round.lie, opening(solid, parcel.tee)))
  }
}

test "the ball stays in sight as it rolls round a box" (aim: Aim) {
  parcel = parcel_named("The Small Box")
  (solid, shot) = (parcel.course.solid, parcel.round_by(:ordinary).preview(aim))
  var turn = opening(solid, parcel.tee)
  for frame in 0..150 {
    time = F64(frame) / 30.0
    turn = following(solid, shot, time, turn).approach(turn, 1.0 / 30.0)
    ball = playback.ball_at(shot, time)
    expect is_seen(solid, ball.spot(), turn)
  }
}

// A sharp edge, or the wall of a hole, can hide the ball for a moment.
test "on every parcel, a rolling ball is never out of sight for over a fifth of a second" {
  parcel = parcels[each(0..parcels.size)]
  solid = parcel.course.solid
  for degrees in 0..360 by 14 {
    shot = parcel.round_by(:ordinary).preview(Aim { degrees, power: 100 })
    var turn = opening(solid, parcel.tee), last_seen = 0
    for frame in 0..150 {
      time = F64(frame) / 30.0
      turn = following(solid, shot, time, turn).approach(turn, 1.0 / 30.0)
      if is_seen(solid, playback.ball_at(shot, time).spot(), turn) { last_seen = frame }
      expect frame - last_seen <= 6
    }
  }
}

test "a push to the right or down brings the near side with it" {
  expect pushed(Turn.identity(), point(0.5, 0.0)).rotate(toward_viewer).x > 0.4
  expect pushed(Turn.identity(), point(0.0, 0.5)).rotate(toward_viewer).y < -0.4
}

test "a ball is in sight even in the very corner of a face, or of a hole" {
  parcel = parcels[each(0..parcels.size)]
  solid = parcel.course.solid
  for number, face in solid.faces {
    for side in face.sides {
      for along in [0.02, 0.25, 0.5, 0.98] {
        spot = Spot { face: number, at: side.from.mix(side.to, along) * 0.999 }
        expect is_seen(solid, spot, settled(solid, spot, opening(solid, parcel.tee)))
      }
    }
  }
}

test "each postmark is in sight once it's looked for" {
  parcel = parcels[each(0..parcels.size)]
  solid = parcel.course.solid
  for ring in parcel.route {
    expect is_seen(solid, ring, settled(solid, ring, opening(solid, parcel.tee)))
  }
}

test "however far a putt had got, the parcel settles on the lie that it's taken back to" (
  first: Aim,
  second: Aim,
) {
  for parcel in parcels {
    var round = parcel.round_by(:ordinary)
    _ = round.putt(first)
    solid = parcel.course.solid
    for leg in round.preview(second).legs {
      turn = settled(solid, leg.start.spot(), opening(solid, parcel.tee))
      expect is_seen(solid, round.lie, settled(solid, round.lie, turn))
    }
  }
}
