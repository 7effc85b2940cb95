// The rings that a registered parcel's ball has to reach, in order. They're only ink, so a shot is
// worked out without them, and is then read for the ones that it collects.
import ./ball { Ball, Spot, farthest, hypotenuse_squared, measure_place }
import ./geometry { Place, hair, slack }
import ./shot { Leg }
import ./strip { Visit }

part proofs/postmarks

pub const postmark_radius = 0.25

// Round numbers can put a ball exactly on a ring, and rounding mustn't then leave it outside.
const widest_reach = postmark_radius + hair

// The middles of the rings, in order. No two share a face, so a leg can reach only one of them.
pub type Route = List<Spot> where Set.of(it.map(ring => ring.face)).size == it.size

// A shot collects the route's `postmark` after going `distance` along its `leg`. Both count from 0.
pub data Inking { postmark: Size, leg: Size, distance: F64 }

pub type Standing = collected | next | later

// How a postmark stands, once the route's first `collected` have been.
pub fn standing_of(postmark: Int, collected: Size) -> Standing {
  if postmark < collected { :collected } else if postmark == collected { :next } else { :later }
}

// After going this far, the ball's center is on or inside the ring with this middle.
pub spec fn is_in_ring(middle: Place, ball: Ball, gone: F64) -> Bool {
  (middle - ball.ahead(gone)).length_squared() <= 0.25 * 0.25 + slack
}

pub spec fn is_out_of_ring(middle: Place, ball: Ball, gone: F64) -> Bool {
  (middle - ball.ahead(gone)).length_squared() >= 0.25 * 0.25 - slack
}

// The ball's center doesn't get inside the ring before it has gone this far.
pub spec fn stays_out_of(middle: Place, ball: Ball, distance: F64) -> Bool {
  every gone: F64 {
    if 0.0 <= gone < distance and gone <= farthest { is_out_of_ring(middle, ball, gone) }
  }
}

// How far the ball goes before its center is on or inside the ring with this middle.
fn distance_to_ring(ball: Ball, middle: Place) -> F64? {
  claim if result is some(distance) { distance >= 0.0 and is_in_ring(middle, ball, distance) }
  claim stays_out_of(middle, ball, result else F64.infinity())

  proof meeting(ball, middle)
  (ahead, wide) = (ball.direction().dot(middle - ball.at), ball.direction().cross(middle - ball.at))
  if wide.abs() > widest_reach { return none }
  half_chord = (widest_reach * widest_reach - wide * wide).sqrt()
  if ahead < -half_chord { return none }
  max(ahead - half_chord, 0.0)
}

// The leg first reaches the ring after this distance.
pub spec fn reaches_ring(leg: Leg, ring: Spot, distance: F64) -> Bool {
  opaque

  leg.start.face == ring.face
    and 0.0 <= distance <= leg.length
    and is_in_ring(ring.at, leg.start, distance)
    and stays_out_of(ring.at, leg.start, distance)
}

// Nowhere on the leg, up to its very end, is the ball's center inside the ring.
pub spec fn misses_ring(leg: Leg, ring: Spot) -> Bool {
  opaque

  leg.start.face != ring.face
    or (every gone: F64 {
      if 0.0 <= gone <= leg.length and gone <= farthest { is_out_of_ring(ring.at, leg.start, gone) }
    })
}

fn distance_along(leg: Leg, ring: Spot) -> F64? {
  claim if result is some(distance) {
    reaches_ring(leg, ring, distance)
  } else {
    misses_ring(leg, ring)
  }

  if leg.start.face != ring.face { return none }
  distance = try distance_to_ring(leg.start, ring.at)
  if distance <= leg.length { distance } else { none }
}

// The rule of the postmarks. Of those that aren't `collected` yet, each is inked in order, on a
// later leg than the one before, and just where the ball reaches its ring. Every other leg misses
// the ring whose turn it is.
pub spec fn collects_in_turn(
  legs: [Leg],
  route: [Spot],
  collected: Size,
  inkings: [Inking],
) -> Bool {
  collected + inkings.size <= route.size
    and (every i, inking in inkings {
      inking.postmark == collected + i
        and start_of_turn(inkings, i) <= inking.leg < legs.size
        and reaches_ring(legs[inking.leg], route[collected + i], inking.distance)
        and (every n in start_of_turn(inkings, i)..inking.leg {
          misses_ring(legs[n], route[collected + i])
        })
    })
    and (collected + inkings.size == route.size
      or (every n in start_of_turn(inkings, inkings.size)..legs.size {
        misses_ring(legs[n], route[collected + inkings.size])
      }))
}

// The first leg after the shot has collected this many.
pub spec fn start_of_turn(inkings: [Inking], count: Int) -> Int {
  if 0 < count <= inkings.size { inkings[count - 1].leg + 1 } else { 0 }
}

// The postmarks that a shot's legs collect, when the route's first `collected` have been already.
pub fn inkings_of(legs: [Leg], route: Route, collected: Size) -> List<Inking> {
  require collected <= route.size
  claim collects_in_turn(legs, route, collected, result)

  // A player who gets the ball into three rings in order is never left without one of them.
  claim if route.size == 3 {
    every third in 0..legs.size {
      every second in 0..third {
        every first in 0..second {
          misses_ring(legs[first], route[0])
            or misses_ring(legs[second], route[1])
            or misses_ring(legs[third], route[2])
            or collected + result.size == 3
        }
      }
    }
  }

  var inkings = List<Inking>()
  for number, leg in legs {
    invariant collects_in_turn(legs[..number], route, collected, inkings)

    postmark = collected + inkings.size
    if postmark < route.size and distance_along(leg, route[postmark]) is some(distance) {
      inkings.push(Inking { postmark, leg: number, distance })
    }
  }

  inkings
}

// The postmark that a shot collected during this stay on a face, if it did.
pub fn postmark_of(visit: Visit, inkings: [Inking]) -> Size? {
  inkings
    .first_where(inking => visit.first <= inking.leg < visit.end)
    .map(inking => inking.postmark)
}
