// Rounds in registered post.
import ./geometry { slack }
import ./parcels { parcel_named, parcels }
import ./playing { Errand, Pick, aim_for_errand, judged_putt }
import ./postmarks { inkings_of, judge_inkings }
import ./round { Aim, Degrees, Power, Putt, Round }
import ./strip { faces_crossed }

const small_box = parcel_named("The Small Box")

// Plays a putt on the Small Box, and returns its strip.
fn play(edit round: Round, degrees: Degrees, power: Power) -> Text {
  before = copy round.collected
  putt = judged_putt(small_box, edit round, Aim { degrees, power }) else panic("it was delivered")
  expect round.collected == before + putt.inkings.size
  faces_crossed(small_box.course, putt.shot, inkings: putt.inkings)
}

test "a putt that collects all three postmarks and stops on the stamp is a hole in one" {
  var round = small_box.round_by(:registered)
  expect play(edit round, 49, 95)
    == "Top, Back, Right 1, Bottom, Front 2, Top, Left 3, Back, Bottom"
  expect round.is_delivered() and round.putt(Aim {}) is none and round.strokes() == 1
}

test "a ball that stops on the stamp too soon is putted on from there" {
  var round = small_box.round_by(:registered)
  expect play(edit round, 90, 35) == "Top, Right 1, Bottom"
  early = copy round.lie
  expect play(edit round, 0, 5) == "Bottom"
  expect (round.lie.at - early.at).length().is_near(0.08, slack)
  expect round.course.is_on_stamp(round.lie.face, round.lie.at) and not round.is_delivered()
  expect play(edit round, 40, 55) == "Bottom, Right, Front 2, Top, Left 3"
  expect not round.is_delivered()
  expect play(edit round, 0, 60) == "Left, Top, Right, Bottom"
  expect round.is_delivered() and round.strokes() == 4
}

test "rolling through a ring out of turn, or stopping in it, collects nothing" {
  var round = small_box.round_by(:registered)
  expect play(edit round, 270, 100) == "Top, Left, Bottom, Right 1, Top, Left"
  expect round.lie.at.length() < 0.25 and round.collected == 1
}

test "it's the ball's center that has to reach a ring, and not its rim" {
  (power, faces, from_middle) = each((16, "Top, Right", 0.283), (17, "Top, Right 1", 0.224))
  var round = small_box.round_by(:registered)
  expect play(edit round, 90, power) == faces
  expect round.lie.at.length().is_near(from_middle, 0.0005)
}

test "postmarks are kept when a corner stops the ball" {
  var round = small_box.round_by(:registered)
  expect round.preview(Aim { degrees: 48, power: 95 }).last_leg().event == :corner
  expect play(edit round, 48, 95) == "Top, Back, Right 1, Bottom, Front 2"
  _ = play(edit round, 0, 1)
  expect round.collected == 2
}

test "a putt that just misses the first ring gets nothing for the second" {
  var round = small_box.round_by(:registered)
  legs = round.preview(Aim { degrees: 47, power: 95 }).legs
  expect inkings_of(legs, round.route, 1).size > 0
  expect legs[2].start.direction().cross(legs[2].start.at).abs().is_near(0.272, 0.0005)
  _ = play(edit round, 47, 95)
  expect round.collected == 0
}

test "every putt of a registered round keeps the rules, and goes as an ordinary one does" (
  number: Pick,
  errands: List<Errand>,
) {
  set_time_limit(120s)
  parcel = parcels[number % parcels.size]
  var round = parcel.round_by(:registered), collected = 0
  for errand in errands {
    (aim, ordinary) = (aim_for_errand(round, errand), Round(parcel.course, round.lie))
    Putt { shot, inkings } = judged_putt(parcel, edit round, aim) else break
    expect shot == ordinary.preview(aim)
    judge_inkings(parcel.course.solid, shot, parcel.route[collected..], inkings)
    collected += inkings.size
    expect round.collected == collected
    expect round.is_delivered()
      == (collected == 3 and Round(parcel.course, round.lie).is_delivered())
  }
}
