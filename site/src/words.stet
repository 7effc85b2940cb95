// What the page says about a putt.
import ./rules/course { Course }
import ./rules/shot { Shot }

pub fn outcome(course: Course, shot: Shot) -> Text {
  finish = shot.finish()
  face = course.solid.faces[finish.face].name
  if course.is_on_stamp(finish.face, finish.at) { return "The ball stopped on the stamp." }
  if shot.last_leg().event == :corner {
    return "The ball ran into a corner, and stopped on {face}."
  }

  if shot.legs.any(leg => course.is_on_stamp(leg.start.face, leg.start.ahead(leg.length / 2.0))) {
    return "The ball slid off the stamp, and stopped on {face}."
  }

  "The ball stopped on {face}."
}

pub fn verdict(strokes: Int, par: Int) -> Text {
  if strokes == 1 { return "Hole in one!" }
  match strokes - par {
    0 => "{strokes} putts, right on par."
    over if over > 0 => "{strokes} putts, {over} over par."
    over => "{strokes} putts, {-over} under par."
  }
}

expect verdict(1, 3) == "Hole in one!"
expect verdict(2, 4) == "2 putts, 2 under par."
expect verdict(3, 3) == "3 putts, right on par."
expect verdict(4, 3) == "4 putts, 1 over par."
