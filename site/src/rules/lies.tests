// Putts from awkward lies, on edges and against corners.
import ./angle
import ./ball { Ball, Spot, ball_radius }
import ./geometry { slack }
import ./parcels { parcel_named, parcels }
import ./playing { Stroke, aim_for, judge_putts_from, judged_putt, strings_on }
import ./referee { judge }
import ./round { Aim }
import ./shot { Shot }
import ./strip { faces_crossed }

test "putts from a lie on any edge keep the rules" {
  parcel = parcels[each(0..parcels.size)]
  for number, face in parcel.course.solid.faces {
    for side in face.sides {
      judge_putts_from(parcel, Spot { face: number, at: side.from.mix(side.to, 0.3) })
    }
  }
}

test "putts from a lie in any corner keep the rules" {
  parcel = parcels[each(0..parcels.size)]
  for number, face in parcel.course.solid.faces {
    for corner in face.corners() {
      at = corner - corner.normalize_or_zero() * ball_radius
      judge_putts_from(parcel, Spot { face: number, at })
    }
  }
}

test "putts from a lie that's on an edge and against a corner keep the rules" {
  parcel = parcels[each(0..parcels.size)]
  for number, face in parcel.course.solid.faces {
    for side in face.sides {
      for at in [side.from + side.along() * ball_radius, side.to - side.along() * ball_radius] {
        judge_putts_from(parcel, Spot { face: number, at })
      }
    }
  }
}

test "a ball that's just at the margin of any corner stops at its first touch" {
  parcel = parcels[each(0..parcels.size)]
  for number, face in parcel.course.solid.faces {
    for side in face.sides {
      inward = side.along().perpendicular()
      for (corner, heading) in [
        (side.to, side.bearing),
        (side.from, angle.opposite(side.bearing)),
      ] {
        // Bearings are rounded, so the ball's own direction says what's exactly 0.025 wide.
        way = angle.direction(heading)
        wide = way.perpendicular() * 0.025 * way.perpendicular().dot(inward).sign()
        ball = Ball { face: number, at: corner - way * 0.1 + wide, heading, speed: 2.0 }
        shot = Shot(parcel.course, ball)
        expect shot.last_leg().event == :corner and shot.finish().face == number
        judge(parcel.course, shot)
      }
    }
  }
}

test "a ball that's exactly 0.025 wide of a corner stops against it, and can be putted back" {
  hatbox = parcel_named("The Hatbox")
  var round = hatbox.round_by(:ordinary)
  for (degrees, power) in [(270, 7), (90, 1), (90, 13), (90, 13), (0, 9)] {
    _ = judged_putt(hatbox, edit round, Aim { degrees, power })
  }

  aim = Aim { degrees: 180, power: 13 }
  shot = round.putt(aim)?.shot else panic("it was already delivered")
  expect faces_crossed(hatbox.course, shot) == "Side C" and shot.last_leg().event == :corner
  expect round.preview(aim.following(shot)).legs[0].length > 0.1
}

// This doesn't depend on what's drawn, and it shows that the strokes do find the awkward lies.
test "every pair of a set of strokes, and then a hard putt, keeps the rules" {
  var strokes: List<Stroke> = [:up_to_string]
  for pick in 0..4 { strokes += [:at_corner(pick), :up_to_side(pick)] }
  for eighth in 0..8 { strokes += [:square(eighth, 2), :square(eighth, 60)] }

  var on_edge = 0, in_corner = 0, against_string = 0
  for parcel in parcels {
    for first in strokes {
      for second in strokes {
        var round = parcel.round_by(:ordinary)
        for stroke in [first, second] {
          _ = judged_putt(parcel, edit round, aim_for(round, stroke))
        }

        Spot { face, at } = round.lie
        (under, strings) = (round.course.solid.faces[face], strings_on(round.course, face))
        if under.depth_of(at) < slack { on_edge += 1 }
        if under.corners().any(it => (it - at).length() < ball_radius + slack) { in_corner += 1 }
        if strings.any(it => it.gap_to(at).abs().is_near(it.reach, 0.02)) { against_string += 1 }
        _ = judged_putt(parcel, edit round, Aim { degrees: 315, power: 100 })
      }
    }
  }

  expect on_edge > 20 and in_corner > 20 and against_string > 20
}
