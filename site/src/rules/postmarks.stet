// The rings that a registered parcel's ball has to reach, in order. They're only ink, so a shot is
// worked out without them, and is then read for the ones that it collects.
import ./ball { Ball, Spot, farthest }
import ./geometry { Place, hair, slack }
import ./shot { Leg }
import ./strip { Visit }

pub const postmark_radius = 0.25

// Round numbers can put a ball exactly on a ring, and rounding mustn't then leave it outside.
const widest_reach = postmark_radius + hair

// The middles of the rings, in order. No two share a face, so a leg can reach only one of them.
pub type Route = List<Spot> where Set.of(it.map(ring => ring.face)).size == it.size

// A shot collects the route's `postmark` after going `distance` along its `leg`. Both count from 0.
pub data Inking { postmark: Size, leg: Size, distance: F64 }

pub type Standing = collected | next | later

// How a postmark stands, when the route's first `held` have been collected.
pub fn standing_of(postmark: Int, held: Size) -> Standing {
  if postmark < held { :collected } else if postmark == held { :next } else { :later }
}

// How far the ball goes before its center is on or inside the ring with this middle.
fn distance_to_ring(ball: Ball, middle: Place) -> F64? {
  (ahead, wide) = (ball.direction().dot(middle - ball.at), ball.direction().cross(middle - ball.at))
  if wide.abs() > widest_reach { return none }
  half_chord = (widest_reach * widest_reach - wide * wide).sqrt()
  if ahead < -half_chord { return none }
  max(ahead - half_chord, 0.0)
}

// This is none if the leg doesn't reach the ring.
fn distance_along(leg: Leg, ring: Spot) -> F64? {
  if leg.start.face != ring.face { return none }
  distance = try distance_to_ring(leg.start, ring.at)
  if distance <= leg.length { distance } else { none }
}

// The postmarks that a shot's legs collect, when the route's first `held` have been already.
pub fn inkings_of(legs: [Leg], route: Route, held: Size) -> List<Inking> {
  var inkings = List<Inking>()
  for number, leg in legs {
    postmark = held + inkings.size
    if postmark < route.size and distance_along(leg, route[postmark]) is some(distance) {
      inkings.push(Inking { postmark, leg: number, distance })
    }
  }

  inkings
}

// The postmark that a shot collected during this stay on a face, if it did.
pub fn postmark_of(visit: Visit, inkings: [Inking]) -> Size? {
  inkings
    .first_where(inking => visit.first <= inking.leg < visit.end)
    .map(inking => inking.postmark)
}
