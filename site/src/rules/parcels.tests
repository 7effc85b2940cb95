import ./round { Aim }

pub fn parcel_named(name: Str) -> Parcel {
  parcels.first_where(parcel => parcel.name == name) else panic("no parcel is named {name}")
}

// For each parcel, a putt from the tee that stops on the stamp.
pub const aces: List<Aim> = [
  Aim { degrees: 90, power: 40 },
  Aim { degrees: 0, power: 30 },
  Aim { degrees: 90, power: 60 },
  Aim { degrees: 180, power: 50 },
  Aim { degrees: 45, power: 70 },
  Aim { degrees: 90, power: 60 },
  Aim { degrees: 60, power: 60 },
  Aim { degrees: 63, power: 45 },
  Aim { degrees: 222, power: 35 },
]

test "every parcel can be delivered in one putt, and then takes no more" {
  number = each(0..parcels.size)
  var round = parcels[number].round_by(:ordinary)
  expect not round.is_delivered()
  expect round.putt(aces[number]) is not none
  expect round.is_delivered()
  expect round.putt(aces[number]) is none and round.strokes() == 1
}

test "a ball that skids over the stamp isn't delivered" {
  var round = parcel_named("The Small Box").round_by(:ordinary)
  shot = round.putt(Aim { degrees: 90, power: 70 })?.shot else panic("there was no shot")
  expect shot.legs.any(leg => leg.drag == 5.0) and not round.is_delivered()
}

test "every stamp lies wholly on its face, clear of tape and string" {
  parcel = parcels[each(0..parcels.size)]
  Course { solid, wrappings, stamp } = parcel.course
  for corner in [point(-0.5, -0.5), point(0.5, -0.5), point(0.5, 0.5), point(-0.5, 0.5)] {
    at = stamp.at + corner * course.stamp_size
    expect solid.faces[stamp.face].depth_of(at) > 0.02
    expect not wrappings[stamp.face].tapes.any(tape => tape.covers(at))
    expect not wrappings[stamp.face].strings.any(string => string.band.covers(at))
  }
}

test "whatever is played, the ball stays on the parcel" (aims: List<Aim>) {
  for parcel in parcels {
    var round = parcel.round_by(:ordinary)
    for aim in aims {
      _ = round.putt(aim)
      expect parcel.course.solid.faces[round.lie.face].depth_of(round.lie.at) > -1e-9
    }
  }
}

test "no parcel is delivered by putting without aiming" {
  for parcel in parcels {
    var round = parcel.round_by(:ordinary)
    _ = round.putt(Aim {})
    expect not round.is_delivered()
  }
}

test "no two parcels share a name, which their scores go by" {
  expect Set.of(parcels.map(parcel => parcel.name)).size == 9
}

test "every postmark lies wholly on a face of its own, clear of string, the stamp and the tee" {
  parcel = parcels[each(0..parcels.size)]
  Course { solid, wrappings, stamp } = parcel.course
  expect Set.of(parcel.route.map(ring => ring.face)).size == 3
  for ring in parcel.route {
    expect solid.faces[ring.face].depth_of(ring.at) > 0.26
    for string in wrappings[ring.face].strings {
      expect string.band.gap_to(ring.at).abs() > 0.25 + string.band.reach
    }

    // The tee is drawn as a circle of radius 0.1.
    expect ring.face != parcel.tee.face or (ring.at - parcel.tee.at).length() > 0.36
    beyond_stamp = ((ring.at - stamp.at).abs() - course.stamp_size / 2.0).max(point(0.0, 0.0))
    expect ring.face != stamp.face or beyond_stamp.length() > 0.26
  }
}

expect parcels.map(parcel => parcel.par_by(:ordinary)) == [2, 2, 3, 2, 3, 3, 3, 3, 4]
expect parcels.map(parcel => parcel.par_by(:registered)) == [4, 4, 5, 4, 5, 5, 5, 5, 6]

// For each parcel, a putt from the tee that collects its postmarks and stops on the stamp.
pub const registered_aces: List<Aim> = [
  Aim { degrees: 49, power: 95 },
  Aim { degrees: 275, power: 80 },
  Aim { degrees: 63, power: 92 },
  Aim { degrees: 53, power: 85 },
  Aim { degrees: 138, power: 75 },
  Aim { degrees: 233, power: 97 },
  Aim { degrees: 6, power: 96 },
  Aim { degrees: 70, power: 80 },
  Aim { degrees: 193, power: 93 },
]

fn every_aim() -> List<Aim> {
  List.filled_by(36_000, i => Aim { degrees: i / 100, power: i % 100 + 1 })
}

fn after(take round: Round, aim: Aim) -> Round {
  _ = round.putt(aim)
  round
}

test "from 1 to 360 opening aims deliver a registered parcel, and none goes differently" {
  set_time_limit(120s)
  number = each(0..parcels.size)
  var winners = List<Aim>()
  for aim in every_aim() {
    registered = after(parcels[number].round_by(:registered), aim)
    expect registered.lie == after(parcels[number].round_by(:ordinary), aim).lie
    if registered.is_delivered() { winners.push(aim) }
  }

  expect winners.size <= 360 and winners.has(registered_aces[number])
  if number == 0 {
    expect winners
      == every_aim().filter(it => (it.degrees, it.power) is (49, 91..=100) | (50, 93..=100))
  }
}

// No par is under 4, so a player doesn't have to find the hole in one to make it.
test "a registered parcel can be done with a putt for each postmark, and one for the stamp" {
  set_time_limit(120s)
  var round = parcels[each(0..parcels.size)].round_by(:registered)
  aims = every_aim().filter(aim => aim.degrees % 5 == 0 and aim.power % 5 == 0)
  for count in 1..=3 {
    aim = aims.first_where(it => after(round, it).collected == count) else panic("no aim gets it")
    round = after(round, aim)
  }

  expect aims.any(aim => after(round, aim).is_delivered())
}
