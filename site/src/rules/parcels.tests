import ./round { Aim, Round }

// For each parcel, a putt from the tee that stops on the stamp.
pub const aces: List<Aim> = [
  Aim { degrees: 90, power: 40 },
  Aim { degrees: 0, power: 30 },
  Aim { degrees: 90, power: 60 },
  Aim { degrees: 180, power: 50 },
  Aim { degrees: 45, power: 70 },
  Aim { degrees: 90, power: 60 },
  Aim { degrees: 60, power: 60 },
  Aim { degrees: 63, power: 45 },
  Aim { degrees: 222, power: 35 },
]

test "every parcel can be delivered in one putt, and then takes no more" {
  number = each(0..parcels.size)
  var round = Round(parcels[number].course, parcels[number].tee)
  expect not round.is_delivered()
  expect round.putt(aces[number]) is not none
  expect round.is_delivered()
  expect round.putt(aces[number]) is none and round.strokes == 1
}

test "a ball that skids over the stamp isn't delivered" {
  var round = Round(parcels[0].course, parcels[0].tee)
  shot = round.putt(Aim { degrees: 90, power: 70 }) else panic("there was no shot")
  expect shot.legs.any(leg => leg.drag == 5.0) and not round.is_delivered()
}

test "every stamp lies wholly on its face, clear of tape and string" {
  parcel = parcels[each(0..parcels.size)]
  Course { solid, wrappings, stamp } = parcel.course
  for corner in [point(-0.5, -0.5), point(0.5, -0.5), point(0.5, 0.5), point(-0.5, 0.5)] {
    at = stamp.at + corner * course.stamp_size
    expect solid.faces[stamp.face].depth_of(at) > 0.02
    expect not wrappings[stamp.face].tapes.any(tape => tape.covers(at))
    expect not wrappings[stamp.face].strings.any(string => string.band.covers(at))
  }
}

test "whatever is played, the ball stays on the parcel" (aims: List<Aim>) {
  for parcel in parcels {
    var round = Round(parcel.course, parcel.tee)
    for aim in aims {
      _ = round.putt(aim)
      expect parcel.course.solid.faces[round.lie.face].depth_of(round.lie.at) > -1e-9
    }
  }
}

test "no parcel is delivered by putting without aiming" {
  for parcel in parcels {
    var round = Round(parcel.course, parcel.tee)
    _ = round.putt(Aim {})
    expect not round.is_delivered()
  }
}

test "no two parcels share a name, which their scores go by" {
  expect Set.of(parcels.map(parcel => parcel.name)).size == 9
}
