// The faces that a shot crossed, unfolded flat.
import ./angle
import ./ball { turn_over }
import ./bounds { Bounds }
import ./geometry { Point, point }
import ./placement { Placement, outlines_overlap }
import ./shot { Leg, Shot }
import ./solid { Side, Solid }

const gap_between_pieces = 0.5

// One stay on a face, which covers the shot's legs from `first` up to `end`.
pub data Visit { face: Size, first: Size, end: Size }

// A face that's been laid on the table. `hinge` is its side that's joined to the panel before it.
// Where a face would cover an earlier one, as when string sends the ball back, the strip is cut and
// a new piece begins, with no hinge.
pub data Panel { visit: Visit, placement: Placement, hinge: Side? }

// The rule of the strip. The visits share out all of the legs, in order, so none is missed or made
// up. Each lasts exactly as long as the ball stayed on its face, so a face that's crossed again
// gets another visit.
pub spec fn lists_exactly(visits: [Visit], legs: [Leg]) -> Bool {
  visits.size > 0
    and visits[0].first == 0
    and visits[visits.size - 1].end == legs.size
    and (every i in 1..visits.size {
      visits[i].first == visits[i - 1].end and visits[i].face != visits[i - 1].face
    })
    and (every visit in visits {
      visit.first < visit.end <= legs.size
        and (every i in visit.first..visit.end { legs[i].start.face == visit.face })
    })
}

fn visits_of(shot: Shot) -> List<Visit> {
  claim lists_exactly(result, shot.legs)

  var visits: List<Visit> = [Visit { face: shot.legs[0].start.face, first: 0, end: 1 }]
  for i in 1..shot.legs.size {
    face = shot.legs[i].start.face
    if face == visits[visits.size - 1].face {
      visits[visits.size - 1].end = i + 1
    } else {
      visits.push(Visit { face, first: i, end: i + 1 })
    }
  }

  visits
}

pub fn unfold(solid: Solid, shot: Shot) -> List<Panel> {
  claim lists_exactly(result.map(panel => panel.visit), shot.legs)
  claim terminates

  visits = visits_of(shot)
  var panels = visits.map(visit => Panel { visit, placement: Placement {}, hinge: none })
  var start = 0, left = 0.0
  while start < panels.size {
    invariant are_for(panels, visits)

    end = join_piece(edit panels, start, solid, shot)
    move = lining_up(panels[start..end], left, solid, shot)
    for i in start..end { panels[i].placement = panels[i].placement.followed_by(move) }
    left = bounds_of(panels[start..end], solid).high.x + gap_between_pieces
    start = end
  }

  panels
}

spec fn are_for(panels: [Panel], visits: [Visit]) -> Bool {
  panels.size == visits.size and (every i in 0..panels.size { panels[i].visit == visits[i] })
}

// Joins each panel after `start` to the one before it, and returns the first that doesn't fit.
fn join_piece(edit panels: List<Panel>, start: Size, solid: Solid, shot: Shot) -> Size {
  // Laying panels out never changes which faces they are.
  claim panels.size == (old panels).size
  claim every i in 0..panels.size { panels[i].visit == (old panels)[i].visit }

  for i in start + 1..panels.size {
    next = panels[i].joined_to(panels[i - 1], solid, shot)
    if panels[start..i].any(laid => outlines_overlap(laid.outline(solid), next.outline(solid))) {
      return i
    }

    panels[i] = next
  }

  panels.size
}

fn Panel.joined_to(self, before: Panel, solid: Solid, shot: Shot) -> Panel {
  claim result.visit == @visit

  :edge(number) = shot.legs[before.visit.end - 1].event else panic("a face is left by an edge")
  exit = solid.faces[before.visit.face].sides[number]
  hinge = solid.twin_of(exit)
  beside = Placement.pinning(hinge.to, exit.from, turn_over(hinge, exit))
  Panel { visit: @visit, placement: beside.followed_by(before.placement), hinge }
}

// Turns a piece so that the ball goes from left to right, and slides it up against `left`.
fn lining_up(piece: [Panel], left: F64, solid: Solid, shot: Shot) -> Placement {
  path = piece.flat_map(panel => panel.path(shot))
  level = Placement { turn: angle.between(angle.of(path[path.size - 1] - path[0]), 0) }
  bounds = Bounds.around(piece.flat_map(panel => panel.outline(solid)).map(at => level.apply(at)))
  Placement { ..level, shift: point(left - bounds.low.x, -bounds.middle().y) }
}

// The panel's corners, on the table.
pub fn Panel.outline(self, solid: Solid) -> List<Point> {
  solid.faces[@visit.face].corners().map(at => @placement.apply(at))
}

// The ball's way across the panel, on the table.
pub fn Panel.path(self, shot: Shot) -> List<Point> {
  track(shot.legs[@visit.first..@visit.end]).map(at => @placement.apply(at))
}

// The points that a run of legs on one face passes through.
fn track(legs: [Leg]) -> List<Point> {
  legs.map(leg => leg.start.at) + [legs[legs.size - 1].end().at]
}

pub fn bounds_of(panels: [Panel], solid: Solid) -> Bounds {
  Bounds.around(panels.flat_map(panel => panel.outline(solid)))
}
