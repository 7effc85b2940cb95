// Whole rounds on the nine parcels, with every putt judged by the referee.
import ./ball { ball_radius }
import ./course { Band }
import ./geometry { Point }
import ./parcels { Parcel, parcel_named, parcels }
import ./postmarks { judge_inkings }
import ./referee { judge }
import ./strip { faces_crossed }
import ./wrapping { height, is_on_top, judge_wrapping, loops_on }

type Eighth = Int where 0 <= it < 8
type Pick = Int where 0 <= it < 12

// Aims that are drawn freely seldom leave an awkward lie, so most of these seek one out. Round
// numbers stop the ball exactly on an edge, and have it meet two things at once.
type Stroke = free(Aim) | square(Eighth, Power) | at_corner(Pick) | up_to_side(Pick) | up_to_string

fn strings_on(course: Course, face: Size) -> List<Band> {
  course.wrappings[face].strings.map(string => string.band)
}

fn aim_at(round: Round, target: Point) -> Aim {
  step = target - round.lie.at
  power = (step.length() * 10.0).round().to_int_clamped(1, 100)
  Aim { degrees: degrees_of(angle.of(step)), power }
}

fn aim_for(round: Round, stroke: Stroke) -> Aim {
  (sides, at) = (round.course.solid.faces[round.lie.face].sides, round.lie.at)
  match stroke {
    :free(aim) => aim
    :square(eighth, power) => Aim { degrees: eighth * 45, power }
    :at_corner(pick) => aim_at(round, sides[pick % sides.size].from).strengthened(5)
    :up_to_side(pick) => {
      side = sides[pick % sides.size]
      aim_at(round, at - side.along().perpendicular() * side.depth_of(at))
    }
    :up_to_string => {
      string = strings_on(round.course, round.lie.face).first() else return Aim {}
      gap = string.gap_to(at)
      aim_at(round, at - string.across * (gap - gap.sign() * string.reach))
    }
  }
}

// Plays a putt on this parcel, unless it's been delivered, and has the referee judge it.
fn judged_putt(parcel: Parcel, edit round: Round, aim: Aim) -> Putt? {
  lie = copy round.lie
  putt = try round.putt(aim)
  expect putt.shot.legs[0].start.spot() == lie
  judge(parcel.course, putt.shot)
  judge_wrapping(parcel.course, loops_on(parcel.name), putt.shot)
  putt
}

test "every putt of a round keeps the rules" (strokes: List<Stroke>) {
  for parcel in parcels {
    var round = parcel.round_by(:ordinary)
    for stroke in strokes { _ = judged_putt(parcel, edit round, aim_for(round, stroke)) }
  }
}

test "the aim that's offered after a corner always moves the ball" (strokes: List<Stroke>) {
  for parcel in parcels {
    var round = parcel.round_by(:ordinary)
    for stroke in strokes {
      aim = aim_for(round, stroke)
      shot = round.putt(aim)?.shot else break
      if shot.last_leg().event != :corner { continue }
      offered = aim.following(shot)
      turn = angle.between(shot.finish().heading, offered.heading())
      expect round.preview(offered).legs.any(leg => leg.length > slack)
      expect (turn - angle.half_turn).abs() <= degree / 2
    }
  }
}

test "a ball that's exactly 0.025 wide of a corner stops against it, and can be putted back" {
  hatbox = parcel_named("The Hatbox")
  var round = hatbox.round_by(:ordinary)
  for (degrees, power) in [(270, 7), (90, 1), (90, 13), (90, 13), (0, 9)] {
    _ = judged_putt(hatbox, edit round, Aim { degrees, power })
  }

  aim = Aim { degrees: 180, power: 13 }
  shot = round.putt(aim)?.shot else panic("it was already delivered")
  expect faces_crossed(hatbox.course, shot) == "Side C" and shot.last_leg().event == :corner
  expect round.preview(aim.following(shot)).legs[0].length > 0.1
}

// Plays a soft, a middling and the hardest putt in 24 directions, each from this lie.
fn judge_putts_from(parcel: Parcel, lie: Spot) {
  for degrees in 0..360 by 15 {
    for power in [1, 25, 100] {
      var round = Round(parcel.course, lie)
      _ = judged_putt(parcel, edit round, Aim { degrees, power })
    }
  }
}

test "putts from a lie on any edge keep the rules" {
  parcel = parcels[each(0..parcels.size)]
  for number, face in parcel.course.solid.faces {
    for side in face.sides {
      judge_putts_from(parcel, Spot { face: number, at: side.from.mix(side.to, 0.3) })
    }
  }
}

test "putts from a lie in any corner keep the rules" {
  parcel = parcels[each(0..parcels.size)]
  for number, face in parcel.course.solid.faces {
    for corner in face.corners() {
      at = corner - corner.normalize_or_zero() * ball_radius
      judge_putts_from(parcel, Spot { face: number, at })
    }
  }
}

test "putts from a lie that's on an edge and against a corner keep the rules" {
  parcel = parcels[each(0..parcels.size)]
  for number, face in parcel.course.solid.faces {
    for side in face.sides {
      for at in [side.from + side.along() * ball_radius, side.to - side.along() * ball_radius] {
        judge_putts_from(parcel, Spot { face: number, at })
      }
    }
  }
}

test "a ball that's just at the margin of any corner stops at its first touch" {
  parcel = parcels[each(0..parcels.size)]
  for number, face in parcel.course.solid.faces {
    for side in face.sides {
      inward = side.along().perpendicular()
      for (corner, heading) in [
        (side.to, side.bearing),
        (side.from, angle.opposite(side.bearing)),
      ] {
        // Bearings are rounded, so the ball's own direction says what's exactly 0.025 wide.
        way = angle.direction(heading)
        wide = way.perpendicular() * 0.025 * way.perpendicular().dot(inward).sign()
        ball = Ball { face: number, at: corner - way * 0.1 + wide, heading, speed: 2.0 }
        shot = Shot(parcel.course, ball)
        expect shot.last_leg().event == :corner and shot.finish().face == number
        judge(parcel.course, shot)
      }
    }
  }
}

// Round numbers often run out exactly at an edge.
test "putts of every power at round angles from the tee keep the rules" {
  parcel = parcels[each(0..parcels.size)]
  for degrees in 0..360 by 30 {
    for power in 1..=100 {
      var round = parcel.round_by(:ordinary)
      _ = judged_putt(parcel, edit round, Aim { degrees, power })
    }
  }
}

test "putts from a lie against any string keep the rules" {
  parcel = parcels[each(0..parcels.size)]
  for face in 0..parcel.course.wrappings.size {
    for string in strings_on(parcel.course, face) {
      for gap in [-string.reach, string.reach] {
        at = string.across * (string.offset + gap) + string.across.perpendicular() * 0.25
        expect parcel.course.solid.faces[face].depth_of(at) > 0.0
        judge_putts_from(parcel, Spot { face, at })
      }
    }
  }
}

// Places on a parcel's strings, where the ball is `share` of the way from touching one side to
// touching the other. There's one at each edge that a string goes over, and one on each face.
fn lies_on_string(parcel: Parcel, share: F64) -> List<Spot> {
  course = parcel.course
  var lies = List<Spot>()
  for face in 0..course.wrappings.size {
    for string in strings_on(course, face) {
      gap = string.reach * (2.0 * share - 1.0)
      ends = course.solid.faces[face].sides.filter_map(side => {
        (first, last) = (string.gap_to(side.from) - gap, string.gap_to(side.to) - gap)
        if first * last < 0.0 { some(side.from.mix(side.to, first / (first - last))) } else { none }
      })

      for at in ends + [ends[0].mix(ends[1], 0.1)] { lies.push(Spot { face, at }) }
    }
  }

  lies
}

test "putts from a lie on any string keep the rules" {
  parcel =
    parcel_named(each("The Books", "The Chocolate", "The Hatbox", "The Tea Packet", "The Wreath"))
  for share in [0.2, 0.5, 0.9] {
    for lie in lies_on_string(parcel, share) { judge_putts_from(parcel, lie) }
  }
}

type SoftPower = Int where 1 <= it <= 18

test "a putt of 18% or less never gets over string, wherever the ball lies" (
  place: u8,
  degrees: Degrees,
  power: SoftPower,
) {
  for parcel in parcels {
    faces = parcel.course.solid.faces

    // These go from well clear of one side to well clear of the other.
    for lie in lies_on_string(parcel, F64(place) / 128.0 - 0.5) {
      legs = Round(parcel.course, lie).preview(Aim { degrees, power }).legs
      path = [lie] + legs.map(leg => leg.end().spot())
      for string in loops_on(parcel.name).strings {
        heights = path.map(spot => height(string, faces[spot.face].frame.in_space(spot.at)))
        expect Set.of(heights.filter(it => not is_on_top(it)).map(it => it > 0.0)).size <= 1
      }
    }
  }
}

// Each of these meets a string exactly at an edge. Rounding used to put the edge first, and then
// the ball crossed the string at full speed.
test "a ball that meets string just at an edge still hops it" {
  (name, aims) = each(
    ("The Books", [(0, 1), (270, 2), (315, 60)]),
    ("The Chocolate", [(180, 3), (180, 29), (30, 60)]),
    ("The Hatbox", [(0, 1), (270, 5), (315, 60)]),
  )

  parcel = parcel_named(name)
  var round = parcel.round_by(:ordinary)
  for (degrees, power) in aims { _ = judged_putt(parcel, edit round, Aim { degrees, power }) }
}

// This doesn't depend on what's drawn, and it shows that the strokes do find the awkward lies.
test "every pair of a set of strokes, and then a hard putt, keeps the rules" {
  var strokes: List<Stroke> = [:up_to_string]
  for pick in 0..4 { strokes += [:at_corner(pick), :up_to_side(pick)] }
  for eighth in 0..8 { strokes += [:square(eighth, 2), :square(eighth, 60)] }

  var on_edge = 0, in_corner = 0, against_string = 0
  for parcel in parcels {
    for first in strokes {
      for second in strokes {
        var round = parcel.round_by(:ordinary)
        for stroke in [first, second] {
          _ = judged_putt(parcel, edit round, aim_for(round, stroke))
        }

        Spot { face, at } = round.lie
        (under, strings) = (round.course.solid.faces[face], strings_on(round.course, face))
        if under.depth_of(at) < slack { on_edge += 1 }
        if under.corners().any(it => (it - at).length() < ball_radius + slack) { in_corner += 1 }
        if strings.any(it => it.gap_to(at).abs().is_near(it.reach, 0.02)) { against_string += 1 }
        _ = judged_putt(parcel, edit round, Aim { degrees: 315, power: 100 })
      }
    }
  }

  expect on_edge > 20 and in_corner > 20 and against_string > 20
}

// Where a putt hops and bounces, as in "hop on Top".
fn string_events(course: Course, shot: Shot) -> List<Text> {
  shot.legs.filter_map(leg => {
    face = course.solid.faces[leg.start.face].name
    match leg.event {
      :hop(_) => some("hop on {face}")
      :bounce(_) => some("bounce on {face}")
      else => none
    }
  })
}

const tea_packet = parcel_named("The Tea Packet")

// How far the ball is from the middle of the Tea Packet's string, toward the tip. It's touching the
// string between -1 and 1.
fn above_string(round: Round) -> F64 {
  string = strings_on(round.course, round.lie.face)[0]
  string.gap_to(round.lie.at) / string.reach
}

// The string bends at this parcel's edges, so a ball that has got onto it can be left running
// along.
fn rest_on_string() -> Round {
  var round = tea_packet.round_by(:ordinary)
  _ = judged_putt(tea_packet, edit round, Aim { degrees: 146, power: 43 })
  round
}

test "a ball that a bend turns back toward the string bounces, and can rest on it" {
  shot = tea_packet.round_by(:ordinary).preview(Aim { degrees: 146, power: 43 })
  expect faces_crossed(tea_packet.course, shot) == "Base, Side B, Side A"
  expect string_events(tea_packet.course, shot) == ["hop on Side B", "bounce on Side A"]
  expect 0.0 < above_string(rest_on_string()) < 1.0
}

test "a ball on string that's struck softly toward its middle bounces at once" {
  var round = rest_on_string()
  aim = Aim { degrees: 180, power: 1 }
  expect string_events(round.course, round.preview(aim)) == ["bounce on Side A"]
  expect round.preview(aim).legs[0].length == 0.0
  _ = judged_putt(tea_packet, edit round, aim)
  expect above_string(round) > 1.0
}

test "a ball on string that's struck away from its middle rolls off" {
  var round = rest_on_string()
  aim = Aim { degrees: 0, power: 1 }
  expect string_events(round.course, round.preview(aim)) == []
  _ = judged_putt(tea_packet, edit round, aim)
  expect above_string(round) > 1.0
}

test "a ball that has hopped string doesn't get back over it by a bend" {
  shot = tea_packet.round_by(:ordinary).preview(Aim { degrees: 8, power: 64 })
  expect faces_crossed(tea_packet.course, shot) == "Base, Side A, Side C"
  expect string_events(tea_packet.course, shot) == ["hop on Side A", "bounce on Side C"]
}

test "the very middle of a knot costs two hops, as a near miss does" {
  books = parcel_named("The Books")
  var round = books.round_by(:ordinary)
  for power in [1, 41] {
    _ = judged_putt(books, edit round, Aim { degrees: 0, power })
  }

  aim = Aim { degrees: each(44, 45, 46), power: 60 }
  expect string_events(round.course, round.preview(aim)) == ["hop on Bottom", "hop on Bottom"]
  _ = judged_putt(books, edit round, aim)
  expect round.is_delivered() and round.strokes() == 3
}

const small_box = parcel_named("The Small Box")

// Plays a putt on the Small Box, and returns its strip.
fn play(edit round: Round, degrees: Degrees, power: Power) -> Text {
  before = copy round.collected
  putt = judged_putt(small_box, edit round, Aim { degrees, power }) else panic("it was delivered")
  expect round.collected == before + putt.inkings.size
  faces_crossed(small_box.course, putt.shot, inkings: putt.inkings)
}

test "a putt that collects all three postmarks and stops on the stamp is a hole in one" {
  var round = small_box.round_by(:registered)
  expect play(edit round, 49, 95)
    == "Top, Back, Right 1, Bottom, Front 2, Top, Left 3, Back, Bottom"
  expect round.is_delivered() and round.putt(Aim {}) is none and round.strokes() == 1
}

test "a ball that stops on the stamp too soon is putted on from there" {
  var round = small_box.round_by(:registered)
  expect play(edit round, 90, 35) == "Top, Right 1, Bottom"
  early = copy round.lie
  expect play(edit round, 0, 5) == "Bottom"
  expect (round.lie.at - early.at).length().is_near(0.08, slack)
  expect round.course.is_on_stamp(round.lie.face, round.lie.at) and not round.is_delivered()
  expect play(edit round, 40, 55) == "Bottom, Right, Front 2, Top, Left 3"
  expect not round.is_delivered()
  expect play(edit round, 0, 60) == "Left, Top, Right, Bottom"
  expect round.is_delivered() and round.strokes() == 4
}

test "rolling through a ring out of turn, or stopping in it, collects nothing" {
  var round = small_box.round_by(:registered)
  expect play(edit round, 270, 100) == "Top, Left, Bottom, Right 1, Top, Left"
  expect round.lie.at.length() < 0.25 and round.collected == 1
}

test "it's the ball's center that has to reach a ring, and not its rim" {
  (power, faces, from_middle) = each((16, "Top, Right", 0.283), (17, "Top, Right 1", 0.224))
  var round = small_box.round_by(:registered)
  expect play(edit round, 90, power) == faces
  expect round.lie.at.length().is_near(from_middle, 0.0005)
}

test "postmarks are kept when a corner stops the ball" {
  var round = small_box.round_by(:registered)
  expect round.preview(Aim { degrees: 48, power: 95 }).last_leg().event == :corner
  expect play(edit round, 48, 95) == "Top, Back, Right 1, Bottom, Front 2"
  _ = play(edit round, 0, 1)
  expect round.collected == 2
}

test "a putt that just misses the first ring gets nothing for the second" {
  var round = small_box.round_by(:registered)
  legs = round.preview(Aim { degrees: 47, power: 95 }).legs
  expect inkings_of(legs, round.route, 1).size > 0
  expect legs[2].start.direction().cross(legs[2].start.at).abs().is_near(0.272, 0.0005)
  _ = play(edit round, 47, 95)
  expect round.collected == 0
}

// Free aims seldom collect three postmarks, so these also head for the next one or the stamp.
type Errand = stroke(Stroke) | seek(Degrees)

fn aim_for_errand(round: Round, errand: Errand) -> Aim {
  match errand {
    :stroke(stroke) => aim_for(round, stroke)
    :seek(first) => {
      aims = List.filled_by(40, i => Aim { degrees: (first + i * 9) % 360, power: 60 })
      aims.first_where(aim => {
        var trial = copy round
        _ = trial.putt(aim)
        trial.collected > round.collected or trial.is_delivered()
      }) else aims[0]
    }
  }
}

test "every putt of a registered round keeps the rules, and goes as an ordinary one does" (
  number: Pick,
  errands: List<Errand>,
) {
  set_time_limit(120s)
  parcel = parcels[number % parcels.size]
  var round = parcel.round_by(:registered), collected = 0
  for errand in errands {
    (aim, ordinary) = (aim_for_errand(round, errand), Round(parcel.course, round.lie))
    Putt { shot, inkings } = judged_putt(parcel, edit round, aim) else break
    expect shot == ordinary.preview(aim)
    judge_inkings(parcel.course.solid, shot, parcel.route[collected..], inkings)
    collected += inkings.size
    expect round.collected == collected
    expect round.is_delivered()
      == (collected == 3 and Round(parcel.course, round.lie).is_delivered())
  }
}

test "putts are taken back one by one, from the delivery to the tee" {
  var round = small_box.round_by(:registered)
  for (degrees, power) in [(90, 35), (0, 5), (40, 55), (0, 60)] {
    _ = round.putt(Aim { degrees, power })
  }

  // A putt that's refused leaves nothing to take back.
  expect round.is_delivered() and round.putt(Aim {}) is none
  for (degrees, power, face, collected) in [
    (0, 60, "Left", 3),
    (40, 55, "Bottom", 1),
    (0, 5, "Bottom", 1),
    (90, 35, "Top", 0),
  ] {
    expect round.take_back() == Aim { degrees, power } and not round.is_delivered()
    expect round.course.solid.faces[round.lie.face].name == face and round.collected == collected
  }

  expect round.take_back() is none and round == small_box.round_by(:registered)
}

type Turn = play(Errand) | think_again

// The model never takes anything back. It plays the kept putts afresh from the tee.
test "a round is what its kept putts alone would make it, and a putt that's taken back repeats" (
  number: Pick,
  is_registered: Bool,
  turns: List<Turn>,
) {
  set_time_limit(120s)
  start =
    parcels[number % parcels.size].round_by(if is_registered { :registered } else { :ordinary })
  var round = copy start, kept = List<(Aim, Shot)>()
  for turn in turns {
    match turn {
      :play(errand) => {
        aim = aim_for_errand(round, errand)
        if round.putt(aim) is some(putt) { kept.push((aim, putt.shot)) }
      }
      :think_again => {
        last = kept.pop()
        expect round.take_back() == last.map(((aim, _)) => aim)
        if last is some((aim, shot)) { expect round.preview(aim) == shot }
      }
    }

    var model = copy start
    for (aim, _) in kept { _ = model.putt(aim) }
    expect round == model and round.strokes() == kept.size
  }
}
