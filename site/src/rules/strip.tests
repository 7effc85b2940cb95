import ./angle { Angle }
import ./course { Course, Loop }
import ./geometry { vector }
import ./parcels { parcels }
import ./referee { shared_area }
import ./round { Aim, Round }
import ./shot { any_putt, bare_cube, busy_courses, putt }

fn names(course: Course, shot: Shot) -> List<Text> {
  unfold(course.solid, shot).map(panel => course.solid.faces[panel.visit.face].name)
}

test "a shot that stays on one face unfolds to that face alone" {
  expect names(bare_cube, putt(bare_cube, 0, 0.5)) == ["Front"]
  expect names(bare_cube, putt(bare_cube, 45, 9.0)) == ["Front"]
}

test "a shot that laps the cube lists the faces that it crosses twice" {
  shot = putt(bare_cube, 0, 10.0)
  expect names(bare_cube, shot) == ["Front", "Right", "Back", "Left", "Front", "Right"]
  expect (
    bounds_of(unfold(bare_cube.solid, shot), bare_cube.solid).extent() - point(12.0, 2.0)
  ).length() < 1e-6
}

// The strip of the last of these putts, which are played in turn from a parcel's tee.
fn names_after(number: Size, aims: [(Int, Int)]) -> List<Text> {
  var round = Round(parcels[number].course, parcels[number].tee), listed = List<Text>()
  for (degrees, power) in aims {
    shot = round.putt(Aim { degrees, power })?.shot else panic("it was already delivered")
    listed = names(round.course, shot)
  }

  listed
}

test "a ball that stops exactly on an edge hasn't crossed it" {
  // The small box's back is 0.65 beyond the tee, and a putt at 60° gains half its length of 1.3.
  expect names_after(0, [(300, 13)]) == ["Top", "Left"]

  // A lap of the shoebox is 7.4, and the next two edges are 0.6 and 1.7 further.
  expect names_after(1, [(270, 91)]) == ["Top", "Left", "Bottom", "Right", "Top", "Left"]
}

test "a ball that a corner stops exactly on an edge hasn't crossed it" {
  // The first three putts roll the ball along an edge and into a corner, so the last can't move it.
  expect names_after(4, [(270, 6), (180, 6), (270, 6), (265, 20)]) == ["Side A"]
}

test "where string sends the ball back, the face is listed again on a new piece" {
  // The string is just round the corner, at the front of the right face.
  string = Loop { axis: vector(0.0, 0.0, 1.0), offset: 0.7 }
  course = Course(bare_cube.solid, bare_cube.stamp, strings: [string])
  shot = putt(course, 0, 2.5)
  expect names(course, shot) == ["Front", "Right", "Front"]
  expect unfold(course.solid, shot).map(panel => panel.hinge is none) == [true, false, true]
}

test "there's a panel for the first face, and one for each edge" (heading: Angle, force: u8) {
  for course in busy_courses {
    shot = any_putt(course, heading, force)
    var faces: List<Size> = [0]
    for leg in shot.legs {
      if leg.event is :edge(side) {
        faces.push(course.solid.faces[leg.start.face].sides[side].neighbor)
      }
    }

    expect unfold(course.solid, shot).map(panel => panel.visit.face) == faces
  }
}

test "the path runs on straight over every hinge" (heading: Angle, force: u8) {
  for course in busy_courses {
    shot = any_putt(course, heading, force)
    panels = unfold(course.solid, shot)
    for i in 1..panels.size {
      (before, after) = (panels[i - 1], panels[i])
      if after.hinge is none { continue }
      (leaving, entering) =
        (shot.legs[before.visit.end - 1].end(), shot.legs[after.visit.first].start)
      for step in [0.0, 1.0] {
        seen_before = before.placement.apply(leaving.ahead(step))
        expect (seen_before - after.placement.apply(entering.ahead(step))).length() < 1e-6
      }
    }
  }
}

test "no panel hides another" (heading: Angle, force: u8) {
  for course in busy_courses {
    outlines = unfold(course.solid, any_putt(course, heading, force))
      .map(panel => { panel.outline(course.solid) })

    for i, outline in outlines {
      expect not outlines[..i].any(other => shared_area(outline, other) > 1e-6)
    }
  }
}

test "the strip is cut only where the next face would hide part of its piece" (aim: Aim) {
  for parcel in parcels {
    (solid, shot) = (parcel.course.solid, Round(parcel.course, parcel.tee).preview(aim))
    panels = unfold(solid, shot)
    var start = 0
    for i in 1..panels.size {
      if panels[i].hinge is not none { continue }
      uncut = panels[i].joined_to(panels[i - 1], solid, shot).outline(solid)
      expect panels[start..i].any(laid => shared_area(laid.outline(solid), uncut) > 1e-6)
      start = i
    }
  }
}
