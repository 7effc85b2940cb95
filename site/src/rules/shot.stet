// A shot is worked out whole when it's struck, as a list of straight legs. The page only plays it
// back, so the frame rate can't change where it goes.
import ./ball {
  Ball, Drag, Speed, farthest, has_speed_for, is_fair_crossing, reaches, runs_into, stays_clear_of,
  stays_within,
}
import ./course { Band, Course, Strand, Surface }
import ./geometry { Place, Way, hair, slack }
import ./solid { Side, Solid }

part proofs/shot

// A ball hops a string if it's moving across it at least this fast, and otherwise it bounces.
const hopping_speed = 1.7

// These are the shares of its speed that the ball keeps.
const kept_in_hop = 0.8
const kept_in_bounce = 0.75

// The hardest putts have under 50 legs, so only a bug could give a shot this many. That then
// panics, where it would otherwise freeze the page.
const most_legs = 1000

// What ends a leg. At a seam, the surface may change.
pub type Event = edge(side: Size) | seam | hop(string: Size) | bounce(string: Band) | corner | rest

// A straight run over one surface of one face.
pub data Leg { start: Ball, length: F64, drag: Drag, event: Event }

pub type Shot { pub readonly legs: List<Leg> }
  claim @legs.size > 0

// The ball at the end of the leg, just before its event.
pub fn Leg.end(self) -> Ball {
  claim result.face == @start.face and result.heading == @start.heading
  claim identical(result.at, @start.ahead(@length))
  claim identical(result.speed, @start.speed_after(@length, @drag))

  Ball { ..@start, at: @start.ahead(@length), speed: @start.speed_after(@length, @drag) }
}

// The ball changes face only at an edge, and then it keeps its speed and its angle to that edge.
// Only a bounce turns it, a hop takes a fifth of its speed, nothing speeds it up, and nothing
// follows a corner.
pub spec fn leads_to(solid: Solid, leg: Leg, next: Ball) -> Bool {
  opaque

  match leg.event {
    :edge(number) => leg.start.face < solid.faces.size
      and number < solid.faces[leg.start.face].sides.size
      and is_fair_crossing(solid, solid.faces[leg.start.face].sides[number], leg.end(), next)
    :seam => identical(next, leg.end())
    :hop(_) => is_slowed(leg.end(), next)
      and next.heading == leg.start.heading
      and identical(next.speed, leg.end().speed * 0.8)
    :bounce(_) => is_slowed(leg.end(), next)
    :corner | :rest => false
  }
}

pub spec fn is_slowed(before: Ball, after: Ball) -> Bool {
  after.face == before.face and identical(after.at, before.at) and after.speed <= before.speed
}

// The ball goes past no side of its face, and crosses only a side that it has reached.
pub spec fn minds_edges(sides: [Side], leg: Leg) -> Bool {
  (every side in sides { stays_within(side, leg.start, leg.length) })
    and if leg.event is :edge(number) {
      number < sides.size and reaches(sides[number], leg.start, leg.length)
    } else {
      true
    }
}

// If the leg gets as far as touching this corner head on, then it ends there.
pub spec fn stops_for(corner: Place, leg: Leg) -> Bool {
  distance = leg.start.distance_to_corner(corner) else return true
  if distance <= leg.length { leg.event == :corner and distance == leg.length }
}

// The rule of the corner. The ball stops for each that it runs into and goes through none, and it
// never stops "at a corner" anywhere else.
pub spec fn minds_corners(sides: [Side], leg: Leg) -> Bool {
  (every side in sides { stops_for(side.from, leg) })
    and (every side in sides { stays_clear_of(side.from, leg.start, leg.length) })
    and (leg.event != :corner
      or (any side in sides { runs_into(side.from, leg.start, leg.length) }))
}

// The ball goes no further than its speed can take it, and comes to rest just when that's all gone.
// So it has to be moving to cross an edge, or to hop or bounce.
pub spec fn minds_friction(leg: Leg) -> Bool {
  0.0 <= leg.length <= farthest
    and has_speed_for(leg.start, leg.length, leg.drag)
    and (leg.event == :corner
      or (leg.event == :rest) == (leg.start.speed_after(leg.length, leg.drag) <= slack))
}

pub spec fn is_fair_leg(solid: Solid, leg: Leg) -> Bool {
  opaque

  face = solid.faces.get(leg.start.face) else return false
  minds_edges(face.sides, leg) and minds_corners(face.sides, leg) and minds_friction(leg)
}

pub fn Shot.new(course: Course, struck: Ball) -> Shot {
  spec legs = result.legs
  claim identical(legs[0].start, struck)
  claim every i in 1..legs.size { leads_to(course.solid, legs[i - 1], legs[i].start) }
  claim every leg in legs { is_fair_leg(course.solid, leg) }
  claim legs[legs.size - 1].event is :corner | :rest
  claim if struck.speed <= soft_speed {
    every leg in legs { leg.event is not :hop(_) }
  }

  claim legs.size <= most_legs
  claim terminates

  // The numbers of the strings that the ball has been let onto, and is still on its way up.
  var climbing = List<Size>()
  var legs_so_far: List<Leg> = [next_leg(course, struck, climbing)]
  while after(course.solid, legs_so_far[legs_so_far.size - 1]) is some(ball) {
    invariant every i in 1..legs_so_far.size {
      leads_to(course.solid, legs_so_far[i - 1], legs_so_far[i].start)
    }

    invariant if struck.speed <= soft_speed { are_soft(legs_so_far) and climbing.is_empty() }
    decreases most_legs - legs_so_far.size

    if legs_so_far.size >= most_legs { panic("the shot doesn't end") }
    proof if struck.speed <= soft_speed {
      creeping(legs_so_far.size, legs_so_far[legs_so_far.size - 1].start.speed, ball.speed)
    }

    climbing = climbing_after(course, legs_so_far[legs_so_far.size - 1], climbing)
    legs_so_far.push(next_leg(course, ball, climbing))
  }

  Shot { legs: legs_so_far }
}

// The ball just after a leg's event, or none if that stopped it.
fn after(solid: Solid, leg: Leg) -> Ball? {
  claim if result is some(next) { leads_to(solid, leg, next) } else { leg.event is :corner | :rest }
  claim if result is some(next) and is_fair_leg(solid, leg) {
    next.speed <= leg.start.speed + slack
  }

  ball = leg.end()
  match leg.event {
    :edge(side) => ball.over(solid.faces[ball.face].sides[side], solid)
    :seam => ball
    :hop(_) => Ball { ..ball, speed: ball.speed * kept_in_hop }
    :bounce(string) => Ball {
      ..ball,
      heading: string.mirrored(ball.heading),
      speed: ball.speed * kept_in_bounce,
    }
    :corner | :rest => none
  }
}

// The strings that the ball is on its way up as a leg ends, given those as it began.
fn climbing_after(course: Course, leg: Leg, climbing: [Size]) -> List<Size> {
  claim if is_too_slow(leg.start, climbing) { result.is_empty() }

  course.wrappings[leg.start.face].strings
    .filter(string => {
      leg.distance_to_hop(string, climbing) is not none
        and leg.event != :hop(string.number)
        and string.band.gap_to(leg.end().at).abs() < string.band.reach - hair
    })
    .map(string => string.number)
}

// A leg starts out endless, and each thing that's ahead of the ball may cut it shorter.
fn next_leg(course: Course, ball: Ball, climbing: [Size]) -> Leg {
  claim identical(result.start, ball) and is_fair_leg(course.solid, result)
  claim if is_too_slow(ball, climbing) { result.event is not :hop(_) }

  sides = course.solid.faces[ball.face].sides
  var leg = Leg { start: ball, length: F64.infinity(), drag: Surface.paper.drag, event: :rest }
  leg.cut_at_sides(sides)
  for band in course.surface_bands(ball.face) {
    invariant is_draft(sides, ball, leg) and leg.event is not :hop(_)

    leg.cut(band.distance_to_gap(ball, band.reach), :seam)
    leg.cut(band.distance_to_gap(ball, -band.reach), :seam)
  }

  // The leg is now all on one surface. Its middle is safely clear of that surface's borders.
  leg.drag = course.surface_at(ball.face, ball.ahead(leg.length / 2.0)).drag
  spec uncut = leg
  leg.cut_at_strings(course.wrappings[ball.face].strings, climbing)
  proof staying_a_draft(sides, uncut, leg, climbing)
  leg.cut_at_rest()
  spec rolled = leg
  leg.cut_at_corners(sides)
  proof stopping_sooner(rolled, leg)
  leg
}

// In a tie, the later cut wins.
fn Leg.cut(edit self, distance: F64?, event: Event) {
  if distance is some(length) and length <= @length {
    @length = length
    @event = event
  }
}

// This cut also wins a tie that rounding has put up to a hair the other way.
fn Leg.cut_within_hair(edit self, distance: F64?, event: Event) {
  if distance is some(length) and length <= @length + hair { @cut(min(length, @length), event) }
}

fn Leg.cut_at_sides(edit self, sides: [Side]) {
  proved require @event == :rest and @length == F64.infinity()
  claim is_draft(sides, old @start, self) and @event is not :hop(_)

  for number, side in sides {
    invariant is_draft(sides[..number], old @start, self) and @event is not :hop(_)

    @cut(@start.distance_to_side(side), :edge(number))
  }
}

fn Leg.cut_at_rest(edit self) {
  proved require @length >= 0.0 and (@event != :rest or @length == F64.infinity())
  claim minds_friction(self)
  claim identical(self, old self) or (@event == :rest and @length <= old @length)
  claim identical(@start, old @start)

  @cut(@start.distance_to_rest(@drag), :rest)

  // Rounding can leave a trace of speed in a ball that stops exactly at an edge or a string.
  if @start.speed_after(@length, @drag) <= slack { @event = :rest }
}

// A ball that touches a corner just as it reaches an edge stops on this side of the edge.
fn Leg.cut_at_corners(edit self, sides: [Side]) {
  proved require 0.0 <= @length <= farthest and @event != :corner
  claim minds_corners(sides, self)
  claim identical(self, old self) or (@event == :corner and 0.0 <= @length <= old @length)
  claim identical(@start, old @start) and identical(@drag, old @drag)

  for number, side in sides {
    invariant identical(@start, old @start) and 0.0 <= @length <= old @length
    invariant every done in sides[..number] { is_short_of(done.from, self) }
    invariant @event != :corner or (any done in sides { runs_into(done.from, @start, @length) })

    touch = @start.distance_to_corner(side.from)
    prove if touch is some(distance) and distance <= @length + hair {
      spec gone = min(distance, @length)
      0.0 <= gone <= distance <= gone + hair and runs_into(side.from, @start, gone)
    }

    @cut_within_hair(touch, :corner)
  }
}

fn Leg.cut_at_strings(edit self, strings: [Strand], climbing: [Size]) {
  proved require @length >= 0.0 and @event is not :hop(_)
  claim is_cut_at_string(old self, self, climbing)

  for string in strings {
    @cut(@distance_to_bounce(string, climbing), :bounce(string.band))
  }

  for string in strings {
    // If the leg ends within a hair of the top, the hop comes first.
    @cut_within_hair(@distance_to_hop(string, climbing), :hop(string.number))
  }
}

// A ball is judged once on its way up a string, at its first touch. For one that's on the string
// already, that's as soon as it heads for the middle, whether it was struck or turned that way.
fn Leg.may_climb(self, string: Strand, climbing: [Size]) -> Bool {
  claim if is_too_slow(@start, climbing) { not result }

  if climbing.has(string.number) { return true }
  distance = string.band.distance_to_touch(@start) else return false
  is_fast_across(string.band.across, @start.direction(), @start.speed_after(distance, @drag))
}

fn is_fast_across(across: Way, way: Way, speed: Speed) -> Bool {
  claim if speed <= hopping_speed - slack { not result }

  speed * across.dot(way).abs() >= hopping_speed
}

// A ball that may not climb a string bounces as it touches it.
fn Leg.distance_to_bounce(self, string: Strand, climbing: [Size]) -> F64? {
  claim if result is some(distance) { distance >= 0.0 }

  if @may_climb(string, climbing) { return none }
  string.band.distance_to_touch(@start)
}

// A ball that may climb a string rides up it, and hops at the top.
fn Leg.distance_to_hop(self, string: Strand, climbing: [Size]) -> F64? {
  claim if result is some(distance) { distance >= 0.0 and not is_too_slow(@start, climbing) }

  if not @may_climb(string, climbing) { return none }

  // In the middle of a knot, hopping one string leaves the ball at the top of the other.
  if string.band.gap_to(@start.at).abs() <= hair { return 0.0 }
  string.band.distance_to_gap(@start, 0.0)
}

pub fn Shot.last_leg(self) -> Leg { @legs[@legs.size - 1] }

// Where the ball lies when the shot is over.
pub fn Shot.finish(self) -> Ball { Ball { ..@last_leg().end(), speed: 0.0 } }
