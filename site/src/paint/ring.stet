// A postmark's ring, drawn in its face's coordinates.
import browser
import ../rules/geometry { Point, point }
import ../rules/postmarks { Standing, postmark_radius }
import ../words { ring_name }
import ./strokes { Pen, fill, print, stroke, trace_circle }

const ring_ink = "#4a1d96"

data RingLook { ground: Str, lettering: Str, rim: F64 }

table look_of(standing: Standing) -> RingLook {
  :collected => RingLook { ground: ring_ink, lettering: "#fff", rim: 0.02 }
  :next      => RingLook { ground: "#ffe14d", lettering: ring_ink, rim: 0.05 }
  :later     => RingLook { ground: "rgb(255 255 255 / 0.4)", lettering: ring_ink, rim: 0.016 }
}

// The rim is drawn inward, so a trail that touches any of the ring has reached it.
pub fn draw_ring(pen: Pen, postmark: Int, center: Point, standing: Standing) {
  look = look_of(standing)
  trace_circle(pen, center, postmark_radius)
  fill(pen, look.ground)
  trace_circle(pen, center, postmark_radius - look.rim / 2.0)
  stroke(pen, ring_ink, look.rim)
  if standing == :collected {
    trace_circle(pen, center, postmark_radius * 0.84)
    stroke(pen, look.lettering, 0.014)
  }

  print(pen, ring_name(postmark), center - point(0.138, 0.07), 0.23, look.lettering)
}
