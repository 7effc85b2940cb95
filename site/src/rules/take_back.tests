// Taking putts back.
import ./parcels { parcel_named, parcels }
import ./playing { Errand, Pick, aim_for_errand }
import ./round { Aim }
import ./shot { Shot }

test "putts are taken back one by one, from the delivery to the tee" {
  start = parcel_named("The Small Box").round_by(:registered)
  var round = copy start
  for (degrees, power) in [(90, 35), (0, 5), (40, 55), (0, 60)] {
    _ = round.putt(Aim { degrees, power })
  }

  // A putt that's refused leaves nothing to take back.
  expect round.is_delivered() and round.putt(Aim {}) is none
  for (degrees, power, face, collected) in [
    (0, 60, "Left", 3),
    (40, 55, "Bottom", 1),
    (0, 5, "Bottom", 1),
    (90, 35, "Top", 0),
  ] {
    expect round.take_back() == Aim { degrees, power } and not round.is_delivered()
    expect round.course.solid.faces[round.lie.face].name == face and round.collected == collected
  }

  expect round.take_back() is none and round == start
}

type Turn = play(Errand) | think_again

// The model never takes anything back. It plays the kept putts afresh from the tee.
test "a round is what its kept putts alone would make it, and a putt that's taken back repeats" (
  number: Pick,
  is_registered: Bool,
  turns: List<Turn>,
) {
  set_time_limit(120s)
  start =
    parcels[number % parcels.size].round_by(if is_registered { :registered } else { :ordinary })
  var round = copy start, kept = List<(Aim, Shot)>()
  for turn in turns {
    match turn {
      :play(errand) => {
        aim = aim_for_errand(round, errand)
        if round.putt(aim) is some(putt) { kept.push((aim, putt.shot)) }
      }
      :think_again => {
        last = kept.pop()
        expect round.take_back() == last.map(((aim, _)) => aim)
        if last is some((aim, shot)) { expect round.preview(aim) == shot }
      }
    }

    var model = copy start
    for (aim, _) in kept { _ = model.putt(aim) }
    expect round == model and round.strokes() == kept.size
  }
}
