import ../helpers { turn_after }
import ../rules/ball { Spot }
import ../rules/course { Course }
import ../rules/parcels { Post, parcel_named, parcels }
import ../rules/round { Aim, Round }
import ../rules/shot { Leg }
import ../rules/solid { Solid }
import ./camera
import ./in_play { ball_and_dots, ball_center, dots_along }
import ./lens { Lens, square_on }
import ./playback
import ./sight { is_out_of_sight, painting_order, radius_of }
import ./targets { targets_of }

const room = Bounds { low: point(-200.0, -200.0), high: point(200.0, 200.0) }

fn square(middle: Point, half: F64) -> List<Point> {
  [point(-1.0, -1.0), point(1.0, -1.0), point(1.0, 1.0), point(-1.0, 1.0)].map(
    corner => middle + corner * half
  )
}

fn is_at(caption: Bounds?, x: F64, y: F64) -> Bool {
  caption is some(area) and (area.middle() - point(x, y)).length() < 1e-6
}

// A caption is 50 by 26.
test "a caption is on a large thing, and steps just off it for the ball or a dot" {
  large = square(point(0.0, 0.0), 40.0)
  (near, under) = (point(30.0, 0.0), point(20.0, 0.0))
  expect is_at(place(large, [], [Bounds.centered(near, point(8.0, 8.0))], room), 0.0, 0.0)
  expect is_at(place(large, [], [Bounds.centered(under, point(8.0, 8.0))], room), 0.0, 53.0)
}

test "a caption is beside a small thing, on the first side that's free, or else it's left out" {
  small = square(point(0.0, 0.0), 10.0)
  var taken = List<Bounds>()
  for (x, y) in [(0.0, 23.0), (0.0, -23.0), (35.0, 0.0), (-35.0, 0.0)] {
    expect is_at(place(small, [], taken, room), x, y)
    taken.push(Bounds.centered(point(x, y), point(40.0, 4.0)))
  }

  expect place(small, [], taken, room) is none
}

test "a caption keeps to the stage, and away from anything else that it could name" {
  expect is_at(place(square(point(0.0, 170.0), 10.0), [], [], room), 0.0, 147.0)
  below = square(point(0.0, 47.0), 10.0)
  expect is_at(place(square(point(0.0, 0.0), 10.0), [below], [], room), 0.0, -23.0)
}

test "a thing that's seen edge on has a caption too" {
  edge_on = [point(-20.0, 0.0), point(20.0, 0.0), point(20.0, 0.0), point(-20.0, 0.0)]
  expect is_at(place(edge_on, [], [], room), 0.0, 13.0)
}

// The stage is a square that just holds the parcel.
fn captions_around(solid: Solid, targets: [Target], ball: Point, lens: Lens) -> List<Caption> {
  stage = Bounds.centered(lens.center, point(2.0, 2.0) * radius_of(solid) * lens.scale)
  captions_of(targets, ball_and_dots(solid, ball, [], lens), stage)
}

fn caption_of(ghost: Target, captions: [Caption]) -> Caption? {
  captions.first_where(caption => caption.lines == lines_of(ghost))
}

// What shows through the Wreath as it's first seen, and whether that has a caption.
fn showing_through(post: Post, collected: Size, scale: F64) -> List<(Text, Bool)> {
  wreath = parcel_named("The Wreath")
  (solid, center) = (wreath.course.solid, point(0.0, 0.0))
  lens = Lens { turn: camera.opening(solid, wreath.tee), center, scale }
  targets = targets_of(wreath.round_by(post), collected, lens)
  captions = captions_around(solid, targets, ball_center(solid, wreath.tee, 0.0, lens), lens)
  targets.filter(it => it.is_ghost).map(ghost => {
    (upper, lower) = lines_of(ghost)
    ("{upper} {lower}", caption_of(ghost, captions) is not none)
  })
}

test "the stamp and the next postmark show through the parcel, if they're hidden" {
  expect showing_through(:ordinary, 0, 110.0) == [("stamp, behind", true)]
  expect showing_through(:registered, 0, 110.0) == [("P1, behind", true), ("stamp, behind", true)]
  expect showing_through(:registered, 1, 110.0) == [("stamp, behind", true)]
}

test "as the stage shrinks, the stamp's caption is left out before the postmark's" {
  expect showing_through(:registered, 0, 55.0) == [("P1, behind", true), ("stamp, behind", true)]
  expect showing_through(:registered, 0, 30.0) == [("P1, behind", true), ("stamp, behind", false)]
  expect showing_through(:registered, 0, 20.0) == [("P1, behind", false), ("stamp, behind", false)]
}

// The stages go from a small phone's, on its side, to a large screen's.
test "however a parcel is turned, no caption is under the ball, another one, the label or the mat" {
  (number, half_stage) = (each(0..parcels.size), each(56.0, 130.0, 400.0))
  (parcel, solid) = (parcels[number], parcels[number].course.solid)
  var turn = camera.opening(solid, parcel.tee)
  for step in 0..300 {
    turn = camera.pushed(turn, point(0.37, (F64(step) * 0.1).sin() * 0.5))
    lens = Lens { turn, center: point(0.0, 0.0), scale: half_stage / radius_of(solid) }
    ball = ball_center(solid, ([parcel.tee] + parcel.route)[step % 4], 0.0, lens)
    targets = targets_of(parcel.round_by(:registered), step % 3, lens)
    middles = captions_around(solid, targets, ball, lens).map(caption => caption.area.middle())
    for i, at in middles {
      gap = ((at - ball).abs() - point(24.0, 12.0)).map(side => max(side, 0.0))
      expect gap.length() >= 0.066 * lens.scale
      expect middles[..i].all(other => (at - other).abs().x >= 48.0 or (at - other).abs().y >= 24.0)

      // On a phone, those are at least 6 pixels above and below the stage.
      expect at.y.abs() + 12.0 <= half_stage + 6.0
    }
  }
}

// How far a pixel is from the letters and halo of a caption that's centered on `middle`.
fn gap_to(middle: Point, at: Point) -> F64 {
  ((at - middle).abs() - point(24.0, 12.0)).map(side => max(side, 0.0)).length()
}

// The dots on each face that's painted, and the ball.
fn expect_clear_of_aim(middle: Point, round: Round, guide: [Leg], lens: Lens) {
  solid = round.course.solid
  expect gap_to(middle, ball_center(solid, round.lie, 0.0, lens)) >= 0.066 * lens.scale
  var next_dot = 0.15
  for leg in guide {
    while next_dot <= leg.length {
      dot = Spot { face: leg.start.face, at: leg.start.ahead(next_dot) }
      if painting_order(solid, lens).has(dot.face) {
        pixel = lens.pixel_of(solid.faces[dot.face].frame.in_space(dot.at))
        expect gap_to(middle, pixel) >= 0.036 * lens.scale
      }

      next_dot += 0.11
    }

    next_dot -= leg.length
  }
}

// Pixels that are spread evenly over a ring or the stamp, out to its rim.
fn pixels_of(spot: Spot, course: Course, lens: Lens) -> List<Point> {
  frame = course.solid.faces[spot.face].frame
  List
    .filled_by(41 * 41, i => point(F64(i % 41 - 20), F64(i / 41 - 20)) / 80.0)
    .filter(step => if spot == course.stamp { step.x.abs() <= 0.21 } else { step.length() <= 0.25 })
    .map(step => lens.pixel_of(frame.in_space(spot.at + step)))
}

// The stages go from a small phone's, on its side, to a large screen's.
const stages = [point(229.0, 122.0), point(366.0, 286.0), point(670.0, 451.0), point(900.0, 900.0)]

test "at any lie, aim and turn, a caption hides nothing, and is next to just what it names" (
  first: Aim,
  aim: Aim,
  yaw: i8,
  pitch: i8,
) {
  for number, parcel in parcels {
    (solid, stage) = (parcel.course.solid, stages[(number + first.power) % stages.size])
    var round = parcel.round_by(:registered)
    _ = round.putt(first)
    guide = playback.legs_within(round.preview(aim), 2.8)
    turn = camera.pushed(
      square_on(solid.faces[round.lie.face].frame),
      point(F64(yaw), F64(pitch)) * 0.025,
    )

    scale = min(stage.x, stage.y) / 2.0 / radius_of(solid)
    lens = Lens { turn, center: stage / 2.0, scale }
    in_play =
      ball_and_dots(solid, ball_center(solid, round.lie, 0.0, lens), dots_along(guide), lens)
    targets = targets_of(round, aim.power % 3, lens)
    captions = captions_of(targets, in_play, Bounds.centered(lens.center, stage))
    ghosts = targets.filter(it => it.is_ghost)
    for ghost in ghosts {
      middle = (caption_of(ghost, captions) else continue).area.middle()
      expect_clear_of_aim(middle, round, guide, lens)
      gaps = pixels_of(ghost.spot, round.course, lens).map(at => gap_to(middle, at))
      expect gaps.count(gap => gap == 0.0) * 3 <= gaps.size
      expect gaps.any(gap => gap <= 4.0 + 0.02 * scale)
      in_sight =
        (parcel.route + [parcel.course.stamp]).filter(it => not is_out_of_sight(solid, it, lens))
      for other in (in_sight + ghosts.map(it => it.spot)).filter(it => it != ghost.spot) {
        expect pixels_of(other, round.course, lens).all(at => gap_to(middle, at) > 0.0)
      }
    }
  }
}

// This is the stage at 1280 by 800.
test "on a large stage, both captions find a place at every aim" {
  parcel = parcel_named("The Small Box")
  solid = parcel.course.solid
  var round = parcel.round_by(:registered)
  shot =
    round.putt(Aim { degrees: 90, power: 17 })?.shot else panic("the round has only just begun")
  stage = Bounds.centered(point(0.0, 0.0), point(670.0, 451.0))
  lens = Lens {
    turn: turn_after(parcel, shot),
    center: stage.middle(),
    scale: 225.5 / radius_of(solid),
  }

  for degrees in 0..360 {
    guide = dots_along(playback.legs_within(round.preview(Aim { degrees, power: 100 }), 2.8))
    in_play = ball_and_dots(solid, ball_center(solid, round.lie, 0.0, lens), guide, lens)
    expect captions_of(targets_of(round, 1, lens), in_play, stage).size == 2
  }
}
