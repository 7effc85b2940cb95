// The referee's rules for tape, string and the stamp. It knows them only as planes in space, and
// not by the bands that the rules work out for each face.
import ./angle { Angle }
import ./ball { Ball, Spot }
import ./course { Course, Loop }
import ./geometry { Vector, point, vector }
import ./referee { Run, runs_of, slack }
import ./shapes
import ./shot { Shot, any_putt, bare_cube }

// How near the middle of a string or a tape the ball's center is when it's touching that.
const string_reach = 0.0825
const tape_reach = 0.21

const hopping_speed = 1.7

pub data Loops { tapes: List<Loop> = [], strings: List<Loop> = [] }

fn x_is(offset: F64) -> Loop { Loop { axis: vector(1.0, 0.0, 0.0), offset } }
fn y_is(offset: F64) -> Loop { Loop { axis: vector(0.0, 1.0, 0.0), offset } }
fn z_is(offset: F64) -> Loop { Loop { axis: vector(0.0, 0.0, 1.0), offset } }

// What goes round each of the nine parcels.
pub table loops_on(parcel_name: Str) -> Loops {
  "The Small Box"     => Loops {}
  "The Shoebox"       => Loops { tapes: [z_is(0.0)] }
  "The Books"         => Loops { strings: [x_is(0.0), z_is(0.0)] }
  "The Paperweight"   => Loops { tapes: [y_is(-0.2)] }
  "The Chocolate"     => Loops { tapes: [y_is(0.0)], strings: [y_is(0.55)] }
  "The Hatbox"        => Loops { tapes: [y_is(0.35)], strings: [x_is(0.0)] }
  "The Tea Packet"    => Loops { strings: [y_is(-0.2)] }
  "The Picture Frame" => Loops { tapes: [x_is(0.0)] }
  "The Wreath"        => Loops { tapes: [x_is(0.0)], strings: [z_is(0.0)] }
  else                => panic("the referee doesn't know {parcel_name}")
}

pub fn height(plane: Loop, at: Vector) -> F64 { plane.axis.dot(at) - plane.offset }

// The step of length 1 that goes squarely across a string, on this run's face.
fn across(string: Loop, run: Run) -> Vector {
  (string.axis - run.normal * string.axis.dot(run.normal)).normalize_or_zero()
}

fn speed_across(string: Loop, run: Run, distance: F64) -> F64 {
  max(run.energy_at(distance), 0.0).sqrt() * across(string, run).dot(run.way).abs()
}

pub fn judge_wrapping(course: Course, around: Loops, shot: Shot) {
  runs = runs_of(course.solid, shot)
  var climbing = List<Loop>()
  for i, run in runs {
    judge_friction(course, around.tapes, run)
    climbing = around.strings.filter(string => judge_approach(string, run, climbing.has(string)))
    if run.leg.event is :bounce(_) {
      judge_bounce(around.strings.filter(string => not climbing.has(string)), run, runs[i + 1])
    }

    if run.leg.event is :hop(_) { judge_hop(around.strings, run, runs[i + 1]) }
  }

  judge_tops(around.strings, runs)
}

// All along a run, the ball is slowed by the surface that's under it.
fn judge_friction(course: Course, tapes: [Loop], run: Run) {
  frame = course.solid.faces[course.stamp.face].frame
  for share in [0.001, 0.25, 0.5, 0.75, 0.999] {
    at = run.from.mix(run.to, share)
    off_stamp = at - frame.in_space(course.stamp.at)
    outside_stamp = if run.leg.start.face != course.stamp.face {
      1.0
    } else {
      max(off_stamp.dot(frame.right).abs() - 0.21, off_stamp.dot(frame.up).abs() - 0.25)
    }

    outside_tape = tapes.map(tape => height(tape, at).abs() - tape_reach).min() else 1.0
    if outside_stamp.abs() < slack or outside_tape.abs() < slack { continue }
    expect run.leg.drag
      == if outside_stamp < 0.0 { 5.0 } else if outside_tape < 0.0 { 0.3 } else { 0.8 }
  }
}

// Wherever it starts, a ball gets up a string only if it's fast enough as it begins to. Returns
// whether it's climbing the string at the end of the run.
fn judge_approach(string: Loop, run: Run, was_climbing: Bool) -> Bool {
  side = height(string, run.from).sign()
  (first, last) = (side * height(string, run.from), side * height(string, run.to))
  is_nearing = side * across(string, run).dot(run.way) < -1e-9 and not is_on_top(first)
  if not is_nearing or last > string_reach - slack { return false }
  if was_climbing { return true }

  share = if first > string_reach { (first - string_reach) / (first - last) } else { 0.0 }
  is_fast = speed_across(string, run, run.leg.length * share) > hopping_speed - slack
  expect is_fast or run.leg.length < slack
  is_fast
}

// A ball bounces only as it runs into a string too slowly, and then as light does off a mirror.
// `strings` are those that it isn't already climbing.
fn judge_bounce(strings: [Loop], run: Run, next: Run) {
  expect next.energy_at(0.0).is_near(run.last_energy() * 0.75 * 0.75, slack)
  expect strings.any(string => {
    square = across(string, run)
    height(string, run.to).abs() < string_reach + slack
      and height(string, run.to) * square.dot(run.way) < 0.0
      and speed_across(string, run, run.leg.length) < hopping_speed + slack
      and (run.way - square * (2.0 * square.dot(run.way)) - next.way).length() < slack
  })
}

// A ball hops at the top of a string, and goes straight on.
fn judge_hop(strings: [Loop], run: Run, next: Run) {
  expect strings.any(string => is_on_top(height(string, run.to)))
  expect (run.way - next.way).length() < slack
  expect next.energy_at(0.0).is_near(run.last_energy() * 0.8 * 0.8, slack)
}

// The ball owes a hop for each string that it gets to the top of, and pays before it goes on. So it
// never crosses for nothing, never pays twice, and never pays for two strings with one hop.
fn judge_tops(strings: [Loop], runs: [Run]) {
  var owed = 0
  for run in runs {
    expect owed == 0 or run.leg.length < slack
    for string in strings {
      (first, last) = (height(string, run.from), height(string, run.to))
      if is_on_top(first) { continue }
      if is_on_top(last) { owed += 1 } else { expect first.sign() == last.sign() }
    }

    if run.leg.event is :hop(_) { owed -= 1 }
    expect owed >= 0
  }
}

pub fn is_on_top(height_above: F64) -> Bool { height_above.abs() < 1e-8 }

// Of the nine parcels, only the Tea Packet bends its string, and it has no knot.
test "strings that slant and cross keep the rules on every shape" (heading: Angle, force: u8) {
  strings = [x_is(0.3), Loop { axis: vector(0.48, 0.64, 0.6), offset: 0.1 }]
  for solid in shapes.samples {
    course = Course(solid, Spot { face: 2, at: point(0.0, 0.0) }, strings: strings)
    judge_wrapping(course, Loops { strings }, any_putt(course, heading, force))
  }
}

// The knot is in the middle of the front, or exactly on its top edge.
test "a ball that's aimed at the very middle of a knot keeps the rules" (
  heading: Angle,
  force: u8,
) {
  y = each(0.0, 1.0)
  slants = [0.6, -0.6].map(x => Loop { axis: vector(x, 0.8, 0.0), offset: 0.8 * y })
  strings = [x_is(0.0)] + slants[..each(1, 2)]
  course = Course(bare_cube.solid, bare_cube.stamp, strings: strings)
  upward = heading % angle.half_turn
  at = point(0.0, y) - angle.direction(upward) * 0.5
  ball = Ball { face: 0, at, heading: upward, speed: 2.0 + F64(force) / 50.0 }
  judge_wrapping(course, Loops { strings }, Shot(course, ball))
}
