// What's known of a leg while it's being cut to length.
part of shot

// A leg that's been cut at these sides, and perhaps for tape and string, but not yet for friction
// or corners.
spec fn is_draft(sides: [Side], ball: Ball, leg: Leg) -> Bool {
  identical(leg.start, ball)
    and leg.length >= 0.0
    and (every side in sides { stays_within(side, ball, leg.length) })
    and match leg.event {
      :edge(number) =>
        number < sides.size and (leg.length > farthest or reaches(sides[number], ball, leg.length))
      :rest => leg.length == F64.infinity()
      :corner => false
      :seam | :hop(_) | :bounce(_) => true
    }
}

// The leg doesn't go past its first touch of this corner, and ends as a corner if it gets that far.
spec fn is_short_of(corner: Place, leg: Leg) -> Bool {
  distance = leg.start.distance_to_corner(corner) else return true
  leg.length < distance or (leg.length == distance and leg.event == :corner)
}

// No leg that starts this slowly can hop. It's under the hopping speed by more than rounding can
// add on the way to a string, and then again in measuring across it.
const too_slow_to_hop = 1.6999
expect too_slow_to_hop + 2.0 * slack < hopping_speed

// Rounding may leave a leg faster than the last by the slack, and adding that up rounds too.
const gain_per_leg = 1.5e-6
expect gain_per_leg > slack

// A ball that's struck no faster than this is still too slow to hop after the most legs there are.
pub const soft_speed = 1.698
expect soft_speed + F64(most_legs) * gain_per_leg < too_slow_to_hop

// The ball is on its way up no string, and hasn't the speed to start on one.
spec fn is_too_slow(ball: Ball, climbing: [Size]) -> Bool {
  climbing.is_empty() and ball.speed <= too_slow_to_hop
}

// Any string that cuts a leg short does so with a bounce, or with a hop that isn't too slow.
spec fn is_cut_at_string(before: Leg, leg: Leg, climbing: [Size]) -> Bool {
  identical(leg.start, before.start)
    and identical(leg.drag, before.drag)
    and 0.0 <= leg.length <= before.length
    and match leg.event {
      :bounce(_) => true
      :hop(_) => not is_too_slow(leg.start, climbing)
      else => identical(leg, before)
    }
}

proof fn staying_a_draft(sides: [Side], before: Leg, leg: Leg, climbing: [Size]) {
  require is_draft(sides, before.start, before), is_cut_at_string(before, leg, climbing)
  claim is_draft(sides, before.start, leg)
}

proof fn stopping_sooner(before: Leg, leg: Leg) {
  require minds_friction(before), identical(leg.start, before.start)
  require identical(leg.drag, before.drag)
  require identical(leg, before) or (leg.event == :corner and 0.0 <= leg.length <= before.length)
  claim minds_friction(leg)

  losing_less(leg.drag, leg.length, before.length)
}

proof fn losing_less(drag: Drag, shorter: F64, longer: F64) {
  require 0.0 <= shorter <= longer <= farthest
  claim 2.0 * drag * shorter <= 2.0 * drag * longer
}

// The most that a soft putt's speed can be after this many legs, as rounding adds a trace to each.
spec fn soft_limit(legs: Int) -> F64 {
  opaque

  soft_speed + F64(legs) * gain_per_leg
}

proof fn creeping(legs: Int, speed: Speed, next_speed: Speed) {
  require 1 <= legs < most_legs, speed <= soft_limit(legs), next_speed <= speed + slack
  claim next_speed <= soft_limit(legs + 1)
    and speed <= too_slow_to_hop
    and next_speed <= too_slow_to_hop
}

spec fn are_soft(legs: [Leg]) -> Bool {
  (every leg in legs { leg.event is not :hop(_) })
    and legs[legs.size - 1].start.speed <= soft_limit(legs.size)
}
