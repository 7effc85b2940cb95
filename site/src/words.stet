// What the page says about a putt or a score.
import ./rules/course { Course }
import ./rules/round { Round }
import ./rules/scores { Tally }
import ./rules/shot { Shot }

// The letter keeps a postmark's number from being taken for one of the strip's.
pub fn ring_name(postmark: Int) -> Text { "P{postmark + 1}" }

// `shot` is the round's latest.
pub fn outcome(round: Round, shot: Shot) -> Text {
  (course, finish) = (round.course, shot.finish())
  face = course.solid.faces[finish.face].name
  if course.is_on_stamp(finish.face, finish.at) {
    next = round.route.get(round.collected) else return "The ball stopped on the stamp."
    next_face = course.solid.faces[next.face].name
    return "It's on the stamp, but postmark {round.collected + 1}, on {next_face}, is next."
  }

  if shot.last_leg().event == :corner {
    return "The ball ran into a corner, and stopped on {face}."
  }

  if comes_onto_stamp(course, shot) { return "The ball slid off the stamp, and stopped on {face}." }

  if shot.legs.any(leg => leg.event is :bounce(_)) {
    return "The ball bounced off string, and stopped on {face}."
  }

  "The ball stopped on {face}."
}

// Being struck from the stamp doesn't count.
fn comes_onto_stamp(course: Course, shot: Shot) -> Bool {
  var has_been_off = not course.is_on_stamp(shot.legs[0].start.face, shot.legs[0].start.at)
  for leg in shot.legs {
    is_on = course.is_on_stamp(leg.start.face, leg.start.ahead(leg.length / 2.0))
    if is_on and has_been_off { return true }
    if not is_on { has_been_off = true }
  }

  false
}

pub fn verdict(putts: Int, par: Int) -> Text {
  if putts == 1 { "Hole in one!" } else { "{against_par(putts, par)}." }
}

pub fn progress(tally: Tally, parcel_count: Int) -> Text {
  score = against_par(tally.putts, tally.par)
  if tally.delivered == 0 { return "None delivered yet. Play them in any order." }
  if tally.delivered == parcel_count { return "Every parcel delivered, in {score}!" }
  "{tally.delivered} of {parcel_count} delivered, in {score}."
}

fn against_par(putts: Int, par: Int) -> Text {
  margin = match putts - par {
    0 => "right on par"
    over if over > 0 => "{over} over par"
    over => "{-over} under par"
  }

  "{putts.with_noun("putt", "putts")}, {margin}"
}

expect verdict(1, 3) == "Hole in one!"
expect verdict(2, 4) == "2 putts, 2 under par."
expect verdict(3, 3) == "3 putts, right on par."
expect verdict(4, 3) == "4 putts, 1 over par."
