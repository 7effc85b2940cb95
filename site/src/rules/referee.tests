// A referee, who watches a shot in space and holds it to SPEC.md and README.md. It has numbers and
// arithmetic of its own on purpose, so that it can't share a mistake with the rules.
import math { pi }
import ./course { Course }
import ./geometry { Point, Vector }
import ./shot { Leg, Shot }
import ./solid { Face, Solid }
import ./strip { Panel, unfold }

// Rounding stays well under this, and nothing this small can be seen.
pub const slack = 1e-6

// A ball that goes no further than this has moved only by rounding.
const least_roll = 1e-11

const ball_radius = 0.06
const corner_margin = 0.025

// A leg, as it's seen in space. `way` has length 1.
pub data Run { leg: Leg, from: Vector, to: Vector, way: Vector, normal: Vector }

pub fn runs_of(solid: Solid, shot: Shot) -> List<Run> {
  shot.legs.map(leg => {
    frame = solid.faces[leg.start.face].frame
    radians = F64(leg.start.heading) / 180e9 * pi
    way = frame.right * radians.cos() + frame.up * radians.sin()
    from = frame.in_space(leg.start.at)
    Run { leg, from, to: from + way * leg.length, way, normal: frame.normal }
  })
}

// The square of the ball's speed, this far into the run.
pub fn Run.energy_at(self, distance: F64) -> F64 {
  @leg.start.speed * @leg.start.speed - 2.0 * @leg.drag * distance
}

pub fn Run.last_energy(self) -> F64 { @energy_at(@leg.length) }

pub fn corners_of(face: Face) -> List<Vector> {
  face.sides.map(side => face.frame.in_space(side.from))
}

fn distance_to_stretch(at: Vector, from: Vector, way: Vector, length: F64) -> F64 {
  (from + way * (at - from).dot(way).clamp(0.0, length) - at).length()
}

pub fn judge(course: Course, shot: Shot) {
  // No shot comes anywhere near the limit at which it would panic.
  expect shot.legs.size <= 100

  runs = runs_of(course.solid, shot)
  corners = course.solid.faces.flat_map(corners_of)
  for i, run in runs {
    judge_run(course.solid, run, corners)
    if runs.get(i + 1) is some(next) {
      judge_event(course.solid, run, next)
    } else {
      judge_stop(course.solid, run, corners)
    }
  }

  panels = unfold(course.solid, shot)
  judge_strip(course.solid, shot, panels)

  // The ball really rolls on each face that it's said to have crossed onto.
  for panel in panels[1..] {
    expect runs[panel.visit.first..panel.visit.end].any(run => run.leg.length > least_roll)
  }
}

fn judge_run(solid: Solid, run: Run, corners: [Vector]) {
  face = solid.faces[run.leg.start.face]
  expect run.leg.length >= 0.0 and run.last_energy() > -slack
  for at in [run.from, run.to] { expect face.depth_of(face.frame.flatten(at)) > -slack }

  // The ball runs through no corner, of this face or any other.
  for corner in corners {
    expect distance_to_stretch(corner, run.from, run.way, run.leg.length) > corner_margin - slack
  }
}

fn judge_event(solid: Solid, run: Run, next: Run) {
  expect (run.to - next.from).length() < slack
  expect run.leg.event is not (:corner | :rest)
  expect (run.leg.event is :edge(_)) == (next.leg.start.face != run.leg.start.face)
  if run.leg.event is :edge(_) | :seam {
    expect next.energy_at(0.0).is_near(run.last_energy(), slack)
  }

  if run.leg.event == :seam { expect (next.way - run.way).length() < slack }
  if run.leg.event is :edge(number) { judge_crossing(solid, number, run, next) }
}

fn judge_crossing(solid: Solid, number: Size, run: Run, next: Run) {
  corners = corners_of(solid.faces[run.leg.start.face])
  (start, end) = (corners[number], corners[(number + 1) % corners.size])
  edge = (end - start).normalize_or_zero()
  expect distance_to_stretch(run.to, start, edge, (end - start).length()) < slack

  // The ball goes along the edge as it did, and away from it as directly as it came.
  (coming, going) = (run.way.cross(edge).dot(run.normal), next.way.cross(edge).dot(next.normal))
  expect run.way.dot(edge).is_near(next.way.dot(edge), 1e-9)
  expect coming > 0.0 and coming.is_near(going, 1e-9)
}

fn judge_stop(solid: Solid, run: Run, corners: [Vector]) {
  if run.leg.event != :corner {
    expect run.leg.event == :rest and run.last_energy() < slack
    return
  }

  // It's heading directly for a corner, and it stops as soon as it touches.
  expect corners.any(corner => {
    gap = (corner - run.to).length()
    (corner - run.to).dot(run.way) > 0.0
      and (corner - run.to).cross(run.way).length() < corner_margin + slack
      and (gap.is_near(ball_radius, slack) or (gap < ball_radius and run.leg.length == 0.0))
  })
}

// The area that two convex outlines have in common, found by trimming one to each side of the
// other.
pub fn shared_area(first: [Point], second: [Point]) -> F64 {
  var common: List<Point> = copy first
  for i, from in second {
    common = part_left_of(common, from, second[(i + 1) % second.size])
  }

  var area = 0.0
  for i, at in common { area += at.cross(common[(i + 1) % common.size]) / 2.0 }
  area
}

fn part_left_of(outline: [Point], from: Point, to: Point) -> List<Point> {
  var kept = List<Point>()
  for i, at in outline {
    next = outline[(i + 1) % outline.size]
    (here, there) = ((to - from).cross(at - from), (to - from).cross(next - from))
    if here >= 0.0 { kept.push(at) }
    if (here >= 0.0) != (there >= 0.0) { kept.push(at.mix(next, here / (here - there))) }
  }

  kept
}

// There's a panel for the first face and one for each edge, and none hides another.
pub fn judge_strip(solid: Solid, shot: Shot, panels: [Panel]) {
  var faces: List<Size> = [shot.legs[0].start.face]
  for leg in shot.legs {
    if leg.event is :edge(side) { faces.push(solid.faces[leg.start.face].sides[side].neighbor) }
  }

  outlines = panels.map(panel => panel.outline(solid))
  expect panels.map(panel => panel.visit.face) == faces
  for i in 1..panels.size {
    expect not outlines[..i].any(other => shared_area(outlines[i], other) > slack)
    (before, after) = (panels[i - 1], panels[i])
    if after.hinge is none { continue }

    // The path runs on straight over the fold.
    (leaving, entering) =
      (shot.legs[before.visit.end - 1].end(), shot.legs[after.visit.first].start)
    for step in [0.0, 1.0] {
      seen_before = before.placement.apply(leaving.ahead(step))
      expect (seen_before - after.placement.apply(entering.ahead(step))).length() < slack
    }
  }
}
