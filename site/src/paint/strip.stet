// The strip, as it unfolds and once it's lying on the mat.
import browser
import ../rules/ball { Spot }
import ../rules/geometry { Point, point }
import ../rules/parcels { Parcel }
import ../rules/postmarks { Inking, postmark_of, postmark_radius }
import ../rules/shot { Shot }
import ../rules/solid { Face }
import ../rules/strip { Panel }
import ../scene/lens { Projection }
import ./face { draw_face }
import ./golf_ball { draw_sphere }
import ./marks { draw_trail }
import ./ring { draw_ring }
import ./strokes { Pen, fill, stroke, trace_circle, trace_line, trace_outline }

const number_radius = 8.5

// A panel's number, which is written on a disk around the pixel `at`.
data Number { value: Int, at: Point }

// A shot's strip, with how each of its panels is seen just now.
pub data Spread {
  parcel: read Parcel,
  route: [Spot],
  shot: read Shot,
  inkings: [Inking],
  panels: [Panel],
  seen: [Projection],
}

pub fn Spread.draw_panels(self, pen: Pen) {
  for i in List.filled_by(@panels.size, i => i).sorted_by(i => @seen[i].nearness) {
    (visit, seen) = (@panels[i].visit, @seen[i])
    if seen.faces_viewer() {
      width = 2.6 / max(seen.right.length(), seen.up.length())
      draw_face(pen, @parcel, visit.face, seen, () => {
        @draw_ring_on(pen, i)
        draw_trail(pen, @shot.legs[visit.first..visit.end], width)
      })

      trace_outline(pen, @outline(i))
      stroke(pen, "rgb(20 12 4 / 0.6)", 1.0)
    } else {
      // This is the inside of the paper.
      trace_outline(pen, @outline(i))
      fill(pen, "hsl(38 32% {58.0 - seen.normal.z * 22.0}%)")
      stroke(pen, "#8d7a5c", 1.0)
    }
  }
}

// A ring is on every panel of its face, but is inked only where this shot collected it.
fn Spread.draw_ring_on(self, pen: Pen, i: Int) {
  postmark = @ring_on(i) else return
  is_marked = postmark_of(@panels[i].visit, @inkings) is not none
  draw_ring(pen, postmark, @route[postmark].at, if is_marked { :collected } else { :later })
}

fn Spread.ring_on(self, i: Int) -> Size? {
  @route.find_where(ring => ring.face == @panels[i].visit.face)
}

// What's written on the strip once it's flat: its cuts, its numbers, and where the ball began and
// ended.
pub fn Spread.draw_notes(self, pen: Pen) {
  for i in 1..@panels.size {
    if @panels[i].hinge is none { draw_link(pen, @exit(i - 1), @entry(i)) }
  }

  // On a very long strip, the numbers would hide the faces.
  if @seen[0].right.length() > 20.0 {
    for number in @numbers() { draw_number(pen, number) }
  }

  trace_circle(pen, @entry(0), 4.5)
  fill(pen, "#1d2b6b")
  stroke(pen, "#fff", 1.5)
  draw_sphere(pen, @exit(@panels.size - 1), 6.0)
}

fn Spread.face(self, i: Int) -> read Face { @parcel.course.solid.faces[@panels[i].visit.face] }

fn Spread.outline(self, i: Int) -> List<Point> {
  @face(i).corners().map(corner => @seen[i].pixel_of(corner))
}

fn Spread.entry(self, i: Int) -> Point {
  @seen[i].pixel_of(@shot.legs[@panels[i].visit.first].start.at)
}

fn Spread.exit(self, i: Int) -> Point {
  @seen[i].pixel_of(@shot.legs[@panels[i].visit.end - 1].end().at)
}

// A panel's number goes toward whichever corner is clearest of everything else. It's left out if
// it would cover another number, or a ring, at each of them.
fn Spread.numbers(self) -> List<Number> {
  claim every i, later in result {
    every earlier in result[..i] { (earlier.at - later.at).length() >= 2.0 * number_radius }
  }

  var numbers = List<Number>()
  for i in 0..@panels.size {
    taken = @busy_places(i) + numbers.map(number => number.at)
    places = @outline(i)
      .map(corner => corner.mix(@seen[i].origin, 0.42))
      .filter(at => is_clear_of(numbers, at) and not @covers_a_ring(at))
    place =
      places.max_by(at => taken.map(other => (other - at).length()).min() else 0.0) else continue
    numbers.push(Number { value: i + 1, at: place })
  }

  numbers
}

// Whether a number could go here without covering any of these.
fn is_clear_of(numbers: [Number], at: Point) -> Bool {
  numbers.all(number => (number.at - at).length() >= 2.0 * number_radius)
}

// A number there would hide how near the ball came, and could be taken for the ring's own.
fn Spread.covers_a_ring(self, at: Point) -> Bool {
  any i, seen in @seen {
    @ring_on(i) is some(postmark)
      and (seen.pixel_of(@route[postmark].at) - at).length()
        < postmark_radius * seen.right.length() + number_radius
  }
}

// Roughly where a panel has its path, its name and the stamp.
fn Spread.busy_places(self, i: Int) -> List<Point> {
  var places = List.filled_by(5, step => @entry(i).mix(@exit(i), F64(step) / 4.0))
  places.push(@seen[i].pixel_of(@face(i).sides[0].from * 0.7))
  stamp = @parcel.course.stamp
  if stamp.face == @panels[i].visit.face { places.push(@seen[i].pixel_of(stamp.at)) }
  places
}

fn draw_number(pen: Pen, number: Number) {
  trace_circle(pen, number.at, number_radius)
  fill(pen, "#fbf3e0")
  pen.save()
  pen.font = "bold 11px system-ui, sans-serif"
  pen.text_align = :center
  pen.fill_style = "#2b2118"
  pen.fill_text("{number.value}", number.at.x, number.at.y + 4.0)
  pen.restore()
}

// A dotted arc carries the path over a cut in the strip.
fn draw_link(pen: Pen, from: Point, to: Point) {
  peak = from.mix(to, 0.5) - point(0.0, 36.0)
  trace_line(pen, [from])
  pen.quadratic_curve_to(peak.x, peak.y, to.x, to.y)
  stroke(pen, "#ffd66b", 2.5, dashes: [0.0, 6.0])
}
