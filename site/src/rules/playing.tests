// What the tests of whole rounds share: ways to choose a putt, and to play it before the referee.
import ./angle
import ./ball { Spot }
import ./course { Band, Course }
import ./geometry { Point }
import ./parcels { Parcel }
import ./referee { judge }
import ./round { Aim, Degrees, Power, Putt, Round, degrees_of }
import ./wrapping { judge_wrapping, loops_on }

pub type Eighth = Int where 0 <= it < 8
pub type Pick = Int where 0 <= it < 12

// Aims that are drawn freely seldom leave an awkward lie, so most of these seek one out. Round
// numbers stop the ball exactly on an edge, and have it meet two things at once.
pub type Stroke =
  | free(Aim)
  | square(Eighth, Power)
  | at_corner(Pick)
  | up_to_side(Pick)
  | up_to_string

pub fn strings_on(course: Course, face: Size) -> List<Band> {
  course.wrappings[face].strings.map(string => string.band)
}

fn aim_at(round: Round, target: Point) -> Aim {
  step = target - round.lie.at
  power = (step.length() * 10.0).round().to_int_clamped(1, 100)
  Aim { degrees: degrees_of(angle.of(step)), power }
}

pub fn aim_for(round: Round, stroke: Stroke) -> Aim {
  (sides, at) = (round.course.solid.faces[round.lie.face].sides, round.lie.at)
  match stroke {
    :free(aim) => aim
    :square(eighth, power) => Aim { degrees: eighth * 45, power }
    :at_corner(pick) => aim_at(round, sides[pick % sides.size].from).strengthened(5)
    :up_to_side(pick) => {
      side = sides[pick % sides.size]
      aim_at(round, at - side.along().perpendicular() * side.depth_of(at))
    }
    :up_to_string => {
      string = strings_on(round.course, round.lie.face).first() else return Aim {}
      gap = string.gap_to(at)
      aim_at(round, at - string.across * (gap - gap.sign() * string.reach))
    }
  }
}

// Free aims seldom collect three postmarks, so these also head for the next one or the stamp.
pub type Errand = stroke(Stroke) | seek(Degrees)

pub fn aim_for_errand(round: Round, errand: Errand) -> Aim {
  match errand {
    :stroke(stroke) => aim_for(round, stroke)
    :seek(first) => {
      aims = List.filled_by(40, i => Aim { degrees: (first + i * 9) % 360, power: 60 })
      aims.first_where(aim => {
        var trial = copy round
        _ = trial.putt(aim)
        trial.collected > round.collected or trial.is_delivered()
      }) else aims[0]
    }
  }
}

// Plays a putt on this parcel, unless it's been delivered, and has the referee judge it.
pub fn judged_putt(parcel: Parcel, edit round: Round, aim: Aim) -> Putt? {
  lie = copy round.lie
  putt = try round.putt(aim)
  expect putt.shot.legs[0].start.spot() == lie
  judge(parcel.course, putt.shot)
  judge_wrapping(parcel.course, loops_on(parcel.name), putt.shot)
  putt
}

// Plays a soft, a middling and the hardest putt in 24 directions, each from this lie.
pub fn judge_putts_from(parcel: Parcel, lie: Spot) {
  for degrees in 0..360 by 15 {
    for power in [1, 25, 100] {
      var round = Round(parcel.course, lie)
      _ = judged_putt(parcel, edit round, Aim { degrees, power })
    }
  }
}
