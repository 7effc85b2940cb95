// What's known of a leg while it's being cut to length.
part of shot

// A leg that's been cut at these sides, and perhaps for tape and string, but not yet for friction
// or corners.
spec fn is_draft(sides: [Side], ball: Ball, leg: Leg) -> Bool {
  identical(leg.start, ball)
    and leg.length >= 0.0
    and (every side in sides { stays_within(side, ball, leg.length) })
    and match leg.event {
      :edge(number) =>
        number < sides.size and (leg.length > farthest or reaches(sides[number], ball, leg.length))
      :rest => leg.length == F64.infinity()
      :corner => false
      :seam | :hop | :bounce(_) => true
    }
}

// The leg doesn't go past its first touch of this corner, and ends as a corner if it gets that far.
spec fn is_short_of(corner: Place, leg: Leg) -> Bool {
  distance = leg.start.distance_to_corner(corner) else return true
  leg.length < distance or (leg.length == distance and leg.event == :corner)
}
