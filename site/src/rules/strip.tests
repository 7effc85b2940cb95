import ./angle { Angle }
import ./course { Course, Loop }
import ./geometry { vector }
import ./parcels { parcel_named, parcels }
import ./postmarks { Inking, postmark_of }
import ./referee { judge_strip, shared_area }
import ./round { Aim }
import ./shot { any_putt, bare_cube, busy_courses, putt }

// A shot's strip in words, with the postmark that each stay collected, as in "Top, Right 1".
pub fn faces_crossed(course: Course, shot: Shot, inkings: [Inking] = []) -> Text {
  unfold(course.solid, shot)
    .map(panel => {
      mark = postmark_of(panel.visit, inkings).map(postmark => " {postmark + 1}") else ""
      course.solid.faces[panel.visit.face].name + mark
    })
    .join(", ")
}

test "a shot that stays on one face unfolds to that face alone" {
  expect faces_crossed(bare_cube, putt(bare_cube, 0, 0.5)) == "Front"
  expect faces_crossed(bare_cube, putt(bare_cube, 45, 9.0)) == "Front"
}

test "a shot that laps the cube lists the faces that it crosses twice" {
  shot = putt(bare_cube, 0, 10.0)
  expect faces_crossed(bare_cube, shot) == "Front, Right, Back, Left, Front, Right"
  expect (
    bounds_of(unfold(bare_cube.solid, shot), bare_cube.solid).extent() - point(12.0, 2.0)
  ).length() < 1e-6
}

test "a ball that stops exactly on an edge hasn't crossed it" {
  (name, aim, faces) = each(
    // The back is 0.65 beyond the tee, and a putt at 60° gains half its length of 1.3.
    ("The Small Box", Aim { degrees: 300, power: 13 }, "Top, Left"),
    // A lap is 7.4, and the next two edges are 0.6 and 1.7 further.
    ("The Shoebox", Aim { degrees: 270, power: 91 }, "Top, Left, Bottom, Right, Top, Left"),
  )

  round = parcel_named(name).round_by(:ordinary)
  expect faces_crossed(round.course, round.preview(aim)) == faces
}

// The first three putts roll the ball along an edge and into a corner, so the last can't move it.
test "a ball that a corner stops exactly on an edge hasn't crossed it" {
  var round = parcel_named("The Chocolate").round_by(:ordinary)
  for degrees in [270, 180, 270] { _ = round.putt(Aim { degrees, power: 6 }) }
  expect not round.is_delivered()
  expect faces_crossed(round.course, round.preview(Aim { degrees: 265, power: 20 })) == "Side A"
}

test "where string sends the ball back, the face is listed again on a new piece" {
  // The string is just round the corner, at the front of the right face.
  string = Loop { axis: vector(0.0, 0.0, 1.0), offset: 0.7 }
  course = Course(bare_cube.solid, bare_cube.stamp, strings: [string])
  shot = putt(course, 0, 2.5)
  expect faces_crossed(course, shot) == "Front, Right, Front"
  expect unfold(course.solid, shot).map(panel => panel.hinge is none) == [true, false, true]
}

test "on any shape, the strip has each face, hides none, and is straight over every hinge" (
  heading: Angle,
  force: u8,
) {
  for course in busy_courses {
    shot = any_putt(course, heading, force)
    expect shot.legs[0].start.face == 0
    judge_strip(course.solid, shot, unfold(course.solid, shot))
  }
}

test "the strip is cut only where the next face would hide part of its piece" (aim: Aim) {
  for parcel in parcels {
    (solid, shot) = (parcel.course.solid, parcel.round_by(:ordinary).preview(aim))
    panels = unfold(solid, shot)
    var start = 0
    for i in 1..panels.size {
      if panels[i].hinge is not none { continue }
      uncut = panels[i].joined_to(panels[i - 1], solid, shot).outline(solid)
      expect panels[start..i].any(laid => shared_area(laid.outline(solid), uncut) > 1e-6)
      start = i
    }
  }
}
