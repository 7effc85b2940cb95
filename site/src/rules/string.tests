// Putts over string, into it and from on top of it.
import ./ball { Spot }
import ./course { Course }
import ./parcels { Parcel, parcel_named, parcels }
import ./playing { judge_putts_from, judged_putt, strings_on }
import ./round { Aim, Degrees, Round }
import ./shot { Shot }
import ./strip { faces_crossed }
import ./wrapping { height, is_on_top, loops_on }

test "putts from a lie against any string keep the rules" {
  parcel = parcels[each(0..parcels.size)]
  for face in 0..parcel.course.wrappings.size {
    for string in strings_on(parcel.course, face) {
      for gap in [-string.reach, string.reach] {
        at = string.across * (string.offset + gap) + string.across.perpendicular() * 0.25
        expect parcel.course.solid.faces[face].depth_of(at) > 0.0
        judge_putts_from(parcel, Spot { face, at })
      }
    }
  }
}

// Places on a parcel's strings, where the ball is `share` of the way from touching one side to
// touching the other. There's one at each edge that a string goes over, and one on each face.
fn lies_on_string(parcel: Parcel, share: F64) -> List<Spot> {
  course = parcel.course
  var lies = List<Spot>()
  for face in 0..course.wrappings.size {
    for string in strings_on(course, face) {
      gap = string.reach * (2.0 * share - 1.0)
      ends = course.solid.faces[face].sides.filter_map(side => {
        (first, last) = (string.gap_to(side.from) - gap, string.gap_to(side.to) - gap)
        if first * last < 0.0 { some(side.from.mix(side.to, first / (first - last))) } else { none }
      })

      for at in ends + [ends[0].mix(ends[1], 0.1)] { lies.push(Spot { face, at }) }
    }
  }

  lies
}

test "putts from a lie on any string keep the rules" {
  parcel =
    parcel_named(each("The Books", "The Chocolate", "The Hatbox", "The Tea Packet", "The Wreath"))
  for share in [0.2, 0.5, 0.9] {
    for lie in lies_on_string(parcel, share) { judge_putts_from(parcel, lie) }
  }
}

type SoftPower = Int where 1 <= it <= 18

test "a putt of 18% or less never gets over string, wherever the ball lies" (
  place: u8,
  degrees: Degrees,
  power: SoftPower,
) {
  for parcel in parcels {
    faces = parcel.course.solid.faces

    // These go from well clear of one side to well clear of the other.
    for lie in lies_on_string(parcel, F64(place) / 128.0 - 0.5) {
      legs = Round(parcel.course, lie).preview(Aim { degrees, power }).legs
      path = [lie] + legs.map(leg => leg.end().spot())
      for string in loops_on(parcel.name).strings {
        heights = path.map(spot => height(string, faces[spot.face].frame.in_space(spot.at)))
        expect Set.of(heights.filter(it => not is_on_top(it)).map(it => it > 0.0)).size <= 1
      }
    }
  }
}

// Each of these meets a string exactly at an edge. Rounding used to put the edge first, and then
// the ball crossed the string at full speed.
test "a ball that meets string just at an edge still hops it" {
  (name, aims) = each(
    ("The Books", [(0, 1), (270, 2), (315, 60)]),
    ("The Chocolate", [(180, 3), (180, 29), (30, 60)]),
    ("The Hatbox", [(0, 1), (270, 5), (315, 60)]),
  )

  parcel = parcel_named(name)
  var round = parcel.round_by(:ordinary)
  for (degrees, power) in aims { _ = judged_putt(parcel, edit round, Aim { degrees, power }) }
}

// Where a putt hops and bounces, as in "hop on Top".
fn string_events(course: Course, shot: Shot) -> List<Text> {
  shot.legs.filter_map(leg => {
    face = course.solid.faces[leg.start.face].name
    match leg.event {
      :hop(_) => some("hop on {face}")
      :bounce(_) => some("bounce on {face}")
      else => none
    }
  })
}

const tea_packet = parcel_named("The Tea Packet")

// How far the ball is from the middle of the Tea Packet's string, toward the tip. It's touching the
// string between -1 and 1.
fn above_string(round: Round) -> F64 {
  string = strings_on(round.course, round.lie.face)[0]
  string.gap_to(round.lie.at) / string.reach
}

// The string bends at this parcel's edges, so a ball that has got onto it can be left running
// along.
fn rest_on_string() -> Round {
  var round = tea_packet.round_by(:ordinary)
  _ = judged_putt(tea_packet, edit round, Aim { degrees: 146, power: 43 })
  round
}

test "a ball that a bend turns back toward the string bounces, and can rest on it" {
  shot = tea_packet.round_by(:ordinary).preview(Aim { degrees: 146, power: 43 })
  expect faces_crossed(tea_packet.course, shot) == "Base, Side B, Side A"
  expect string_events(tea_packet.course, shot) == ["hop on Side B", "bounce on Side A"]
  expect 0.0 < above_string(rest_on_string()) < 1.0
}

test "a ball on string that's struck softly toward its middle bounces at once" {
  var round = rest_on_string()
  aim = Aim { degrees: 180, power: 1 }
  expect string_events(round.course, round.preview(aim)) == ["bounce on Side A"]
  expect round.preview(aim).legs[0].length == 0.0
  _ = judged_putt(tea_packet, edit round, aim)
  expect above_string(round) > 1.0
}

test "a ball on string that's struck away from its middle rolls off" {
  var round = rest_on_string()
  aim = Aim { degrees: 0, power: 1 }
  expect string_events(round.course, round.preview(aim)) == []
  _ = judged_putt(tea_packet, edit round, aim)
  expect above_string(round) > 1.0
}

test "a ball that has hopped string doesn't get back over it by a bend" {
  shot = tea_packet.round_by(:ordinary).preview(Aim { degrees: 8, power: 64 })
  expect faces_crossed(tea_packet.course, shot) == "Base, Side A, Side C"
  expect string_events(tea_packet.course, shot) == ["hop on Side A", "bounce on Side C"]
}

test "the very middle of a knot costs two hops, as a near miss does" {
  books = parcel_named("The Books")
  var round = books.round_by(:ordinary)
  for power in [1, 41] {
    _ = judged_putt(books, edit round, Aim { degrees: 0, power })
  }

  aim = Aim { degrees: each(44, 45, 46), power: 60 }
  expect string_events(round.course, round.preview(aim)) == ["hop on Bottom", "hop on Bottom"]
  _ = judged_putt(books, edit round, aim)
  expect round.is_delivered() and round.strokes() == 3
}
