import ../helpers { turn_after }
import ../rules/course { Course }
import ../rules/parcels { parcels }
import ../rules/round { Aim }
import ../rules/shot { Leg }
import ../scene/camera
import ../scene/in_play { ball_and_dots, ball_center, dots_along }
import ../scene/lens { square_on }
import ../scene/playback

// The stage is a square that just holds the parcel.
fn ghosts_around(parcel: Parcel, next_postmark: Size?, ball: Point, lens: Lens) -> List<Ghost> {
  solid = parcel.course.solid
  stage = Bounds.centered(lens.center, point(2.0, 2.0) * radius_of(solid) * lens.scale)
  round = parcel.round_by(if next_postmark is none { :ordinary } else { :registered })
  ghosts_of(round, next_postmark, ball_and_dots(solid, ball, [], lens), lens, stage)
}

// What shows through the Wreath as it's first seen, and whether that's named.
fn showing_through(next_postmark: Size?, scale: F64) -> List<(Text, Bool)> {
  wreath = parcels[8]
  turn = camera.opening(wreath.course.solid, wreath.tee)
  lens = Lens { turn, center: point(0.0, 0.0), scale }
  ghosts_around(
    wreath,
    next_postmark,
    ball_center(wreath.course.solid, wreath.tee, 0.0, lens),
    lens,
  ).map(ghost => (ghost.name, ghost.named_at is not none))
}

test "the stamp and the next postmark show through the parcel, if they're hidden" {
  expect showing_through(none, 110.0) == [("stamp", true)]
  expect showing_through(0, 110.0) == [("P1", true), ("stamp", true)]
  expect showing_through(1, 110.0) == [("stamp", true)]
}

test "as the stage shrinks, the stamp's name is left out before the postmark's" {
  expect showing_through(0, 55.0) == [("P1", true), ("stamp", true)]
  expect showing_through(0, 30.0) == [("P1", true), ("stamp", false)]
  expect showing_through(0, 20.0) == [("P1", false), ("stamp", false)]
}

// The stages go from a small phone's, on its side, to a large screen's.
test "however a parcel is turned, no name is under the ball, another name, the label or the mat" {
  (number, half_stage) = (each(0..parcels.size), each(56.0, 130.0, 400.0))
  (parcel, solid) = (parcels[number], parcels[number].course.solid)
  var turn = camera.opening(solid, parcel.tee)
  for step in 0..300 {
    turn = camera.pushed(turn, point(0.37, (F64(step) * 0.1).sin() * 0.5))
    lens = Lens { turn, center: point(0.0, 0.0), scale: half_stage / radius_of(solid) }
    ball = ball_center(solid, ([parcel.tee] + parcel.route)[step % 4], 0.0, lens)
    names =
      ghosts_around(parcel, step % 3, ball, lens).filter_map(ghost => ghost.named_at?.middle())
    for i, at in names {
      gap = ((at - ball).abs() - point(24.0, 12.0)).map(side => max(side, 0.0))
      expect gap.length() >= 0.066 * lens.scale
      expect names[..i].all(other => (at - other).abs().x >= 48.0 or (at - other).abs().y >= 24.0)

      // On a phone, those are at least 6 pixels above and below the stage.
      expect at.y.abs() + 12.0 <= half_stage + 6.0
    }
  }
}

// How far a pixel is from the letters and halo of a name that's centered on `name`.
fn gap_to(name: Point, at: Point) -> F64 {
  ((at - name).abs() - point(24.0, 12.0)).map(side => max(side, 0.0)).length()
}

// The dots on each face that's painted, and the ball.
fn expect_clear_of_aim(name: Point, round: Round, guide: [Leg], lens: Lens) {
  solid = round.course.solid
  expect gap_to(name, ball_center(solid, round.lie, 0.0, lens)) >= 0.066 * lens.scale
  var next_dot = 0.15
  for leg in guide {
    while next_dot <= leg.length {
      dot = Spot { face: leg.start.face, at: leg.start.ahead(next_dot) }
      if painting_order(solid, lens).has(dot.face) {
        pixel = lens.pixel_of(solid.faces[dot.face].frame.in_space(dot.at))
        expect gap_to(name, pixel) >= 0.036 * lens.scale
      }

      next_dot += 0.11
    }

    next_dot -= leg.length
  }
}

// Pixels that are spread evenly over a ring or the stamp, out to its rim.
fn pixels_of(spot: Spot, course: Course, lens: Lens) -> List<Point> {
  frame = course.solid.faces[spot.face].frame
  List
    .filled_by(41 * 41, i => point(F64(i % 41 - 20), F64(i / 41 - 20)) / 80.0)
    .filter(step => if spot == course.stamp { step.x.abs() <= 0.21 } else { step.length() <= 0.25 })
    .map(step => lens.pixel_of(frame.in_space(spot.at + step)))
}

// The stages go from a small phone's, on its side, to a large screen's.
const stages = [point(229.0, 122.0), point(366.0, 286.0), point(670.0, 451.0), point(900.0, 900.0)]

test "at any lie, aim and turn, a name hides nothing, and is next to just what it names" (
  first: Aim,
  aim: Aim,
  yaw: i8,
  pitch: i8,
) {
  for number, parcel in parcels {
    (solid, stage) = (parcel.course.solid, stages[(number + first.power) % stages.size])
    var round = parcel.round_by(:registered)
    _ = round.putt(first)
    guide = playback.legs_within(round.preview(aim), 2.8)
    turn = camera.pushed(
      square_on(solid.faces[round.lie.face].frame),
      point(F64(yaw), F64(pitch)) * 0.025,
    )

    scale = min(stage.x, stage.y) / 2.0 / radius_of(solid)
    lens = Lens { turn, center: stage / 2.0, scale }
    in_play =
      ball_and_dots(solid, ball_center(solid, round.lie, 0.0, lens), dots_along(guide), lens)
    ghosts = ghosts_of(round, aim.power % 3, in_play, lens, Bounds.centered(lens.center, stage))
    for ghost in ghosts {
      name = (ghost.named_at else continue).middle()
      expect_clear_of_aim(name, round, guide, lens)
      gaps = pixels_of(ghost.spot, round.course, lens).map(at => gap_to(name, at))
      expect gaps.count(gap => gap == 0.0) * 3 <= gaps.size
      expect gaps.any(gap => gap <= 4.0 + 0.02 * scale)
      in_sight =
        (parcel.route + [parcel.course.stamp]).filter(it => not is_out_of_sight(solid, it, lens))
      for other in (in_sight + ghosts.map(it => it.spot)).filter(it => it != ghost.spot) {
        expect pixels_of(other, round.course, lens).all(at => gap_to(name, at) > 0.0)
      }
    }
  }
}

// This is the stage at 1280 by 800.
test "on a large stage, both names find a place at every aim" {
  (parcel, solid) = (parcels[0], parcels[0].course.solid)
  var round = parcel.round_by(:registered)
  shot = round.putt(Aim { degrees: 90, power: 17 }) else panic("the round has only just begun")
  stage = Bounds.centered(point(0.0, 0.0), point(670.0, 451.0))
  lens = Lens {
    turn: turn_after(parcel, shot),
    center: stage.middle(),
    scale: 225.5 / radius_of(solid),
  }

  for degrees in 0..360 {
    guide = dots_along(playback.legs_within(round.preview(Aim { degrees, power: 100 }), 2.8))
    in_play = ball_and_dots(solid, ball_center(solid, round.lie, 0.0, lens), guide, lens)
    expect ghosts_of(round, 1, in_play, lens, stage).count(it => it.named_at is not none) == 2
  }
}
