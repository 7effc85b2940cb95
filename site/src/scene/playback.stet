// Where the ball is at each moment of a shot.
import ../rules/ball { Ball, Spot }
import ../rules/course { Course }
import ../rules/postmarks { Inking }
import ../rules/shot { Leg, Shot }

pub fn seconds_of(leg: Leg) -> F64 { max(leg.start.speed - leg.end().speed, 0.0) / leg.drag }

pub fn duration(shot: Shot) -> F64 {
  var total = 0.0
  for leg in shot.legs { total += seconds_of(leg) }
  total
}

// The time at which the ball reaches a ring.
pub fn time_of(shot: Shot, inking: Inking) -> F64 {
  var time = 0.0
  for leg in shot.legs[..inking.leg] { time += seconds_of(leg) }
  time + seconds_of(Leg { ..shot.legs[inking.leg], length: inking.distance })
}

// The legs that the ball has begun by this time, with the last one cut short where it's got to.
pub fn legs_until(shot: Shot, time: F64) -> List<Leg> {
  var left = max(time, 0.0)
  for i, leg in shot.legs {
    if left < seconds_of(leg) {
      length = (leg.start.speed - leg.drag * left / 2.0) * left
      return shot.legs[..i] + [Leg { ..leg, length }]
    }

    left -= seconds_of(leg)
  }

  shot.legs
}

pub fn ball_at(shot: Shot, time: F64) -> Ball {
  legs = legs_until(shot, time)
  legs[legs.size - 1].end()
}

// The start of a shot, up to this distance along it.
pub fn legs_within(shot: Shot, distance: F64) -> List<Leg> {
  var left = distance
  for i, leg in shot.legs {
    if left < leg.length { return shot.legs[..i] + [Leg { ..leg, length: left }] }
    left -= leg.length
  }

  shot.legs
}

// The time from one frame to the next. A hidden tab gets no frames, so a long gap counts as short.
pub fn seconds_between(last_frame: F64, frame: F64) -> F64 {
  min(frame - last_frame, 100.0) / 1000.0
}

// How far off the paper the ball is, as it rides over string.
pub fn height_at(course: Course, spot: Spot) -> F64 {
  var height = 0.0
  for string in course.wrappings[spot.face].strings {
    band = string.band
    height = max(height, (1.0 - (band.gap_to(spot.at) / band.reach).powi(2)) * 0.09)
  }

  height
}
