import ../rules/parcels { parcels }
import ../rules/round { Aim, Round }
import ../rules/shot { Leg }
import ../scene/camera
import ../scene/lens { square_on }
import ../scene/playback

// What shows through the Wreath as it's first seen, and whether that's named.
fn showing_through(next_postmark: Size?, scale: F64) -> List<(Text, Bool)> {
  wreath = parcels[8]
  turn = camera.opening(wreath.course.solid, wreath.tee)
  lens = Lens { turn, center: point(0.0, 0.0), scale }
  ghosts_of(wreath, next_postmark, ball_center(wreath.course.solid, wreath.tee, 0.0, lens), lens)
    .map(ghost => (ghost.name, ghost.named_at is not none))
}

test "the stamp and the next postmark show through the parcel, if they're hidden" {
  expect showing_through(none, 110.0) == [("stamp", true)]
  expect showing_through(0, 110.0) == [("stamp", true), ("P1", true)]
  expect showing_through(1, 110.0) == [("stamp", true)]
}

test "on a small stage, the stamp's name gives way to the postmark's" {
  expect showing_through(0, 55.0) == [("stamp", false), ("P1", true)]
}

// The stages go from a small phone's, on its side, to a large screen's.
test "however a parcel is turned, no name is under the ball, another name, the label or the mat" {
  (number, half_stage) = (each(0..parcels.size), each(56.0, 130.0, 400.0))
  (parcel, solid) = (parcels[number], parcels[number].course.solid)
  var turn = camera.opening(solid, parcel.tee)
  for step in 0..300 {
    turn = camera.pushed(turn, point(0.37, (F64(step) * 0.1).sin() * 0.5))
    lens = Lens { turn, center: point(0.0, 0.0), scale: half_stage / radius_of(solid) }
    ball = ball_center(solid, ([parcel.tee] + parcel.route)[step % 4], 0.0, lens)
    names = ghosts_of(parcel, step % 3, ball, lens).filter_map(ghost => ghost.named_at)
    for i, at in names {
      gap = ((at - ball).abs() - point(24.0, 12.0)).map(side => max(side, 0.0))
      expect gap.length() >= 0.066 * lens.scale
      expect names[..i].all(other => (at - other).abs().x >= 48.0 or (at - other).abs().y >= 24.0)

      // On a phone, those are at least 6 pixels above and below the stage.
      expect at.y.abs() + 12.0 <= half_stage + 6.0
    }
  }
}

test "a name is on its spot, and steps just clear of a ball that would cover it" {
  (parcel, solid) = (parcels[0], parcels[0].course.solid)
  lens = Lens { turn: camera.opening(solid, parcel.tee), center: point(0.0, 0.0), scale: 150.0 }
  stamp = parcel.course.stamp
  spot = lens.pixel_of(solid.faces[stamp.face].frame.in_space(stamp.at))

  // The ball's radius is 9.9 pixels, and half of a name's height is 13.
  for (ball, moved) in [
    (point(40.0, 0.0), 0.0),
    (point(0.0, 25.0), 0.0),
    (point(10.0, 5.0), -17.9),
    (point(-10.0, -5.0), 17.9),
  ] {
    expect (place_name(solid, stamp, spot + ball, lens) - spot - point(0.0, moved)).length() < 1e-6
  }
}

// How far a pixel is from the letters and halo of a name that's centered on `name`.
fn gap_to(name: Point, at: Point) -> F64 {
  ((at - name).abs() - point(24.0, 12.0)).map(side => max(side, 0.0)).length()
}

// The dots that are in sight, and the ball.
fn expect_clear_of_aim(name: Point, round: Round, guide: [Leg], lens: Lens) {
  solid = round.course.solid
  expect gap_to(name, ball_center(solid, round.lie, 0.0, lens)) >= 0.066 * lens.scale
  var next_dot = 0.15
  for leg in guide {
    while next_dot <= leg.length {
      dot = Spot { face: leg.start.face, at: leg.start.ahead(next_dot) }
      if not is_out_of_sight(solid, dot, lens) {
        pixel = lens.pixel_of(solid.faces[dot.face].frame.in_space(dot.at))
        expect gap_to(name, pixel) >= 0.036 * lens.scale
      }

      next_dot += 0.11
    }

    next_dot -= leg.length
  }
}

// Pixels that are spread evenly over a ghost, out to its rim.
fn pixels_of(ghost: Ghost, solid: Solid, lens: Lens) -> List<Point> {
  frame = solid.faces[ghost.spot.face].frame
  List
    .filled_by(41 * 41, i => point(F64(i % 41 - 20), F64(i / 41 - 20)) / 80.0)
    .filter(step => if ghost.name == "stamp" {
      step.x.abs() <= 0.21
    } else {
      step.length() <= 0.25
    })
    .map(step => lens.pixel_of(frame.in_space(ghost.spot.at + step)))
}

// The stages go from a small phone's, on its side, to a large screen's.
const stages = [point(229.0, 122.0), point(366.0, 286.0), point(670.0, 451.0), point(900.0, 900.0)]

test "at any lie, aim and turn, a name hides nothing, and is next to just what it names" (
  first: Aim,
  aim: Aim,
  yaw: i8,
  pitch: i8,
) {
  for number, parcel in parcels {
    (solid, stage) = (parcel.course.solid, stages[(number + first.power) % stages.size])
    var round = parcel.round_by(:registered)
    _ = round.putt(first)
    guide = playback.legs_within(round.preview(aim), 2.8)
    turn = camera.pushed(
      square_on(solid.faces[round.lie.face].frame),
      point(F64(yaw), F64(pitch)) * 0.025,
    )

    scale = min(stage.x, stage.y) / 2.0 / radius_of(solid)
    lens = Lens { turn, center: stage / 2.0, scale }
    ghosts = ghosts_of(parcel, aim.power % 3, ball_center(solid, round.lie, 0.0, lens), lens)
    for ghost in ghosts {
      name = ghost.named_at else continue
      expect_clear_of_aim(name, round, guide, lens)
      gaps = pixels_of(ghost, solid, lens).map(at => gap_to(name, at))
      expect gaps.count(gap => gap == 0.0) * 3 <= gaps.size
      expect gaps.any(gap => gap <= 4.0 + 0.02 * scale)
      for other in ghosts.filter(it => it.name != ghost.name) {
        expect pixels_of(other, solid, lens).all(at => gap_to(name, at) > 0.0)
      }
    }
  }
}
