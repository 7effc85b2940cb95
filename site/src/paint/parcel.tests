import ../rules/parcels { parcels }
import ../scene/camera

// What shows through the Wreath as it's first seen, and whether that's named.
fn showing_through(next_postmark: Size?, scale: F64) -> List<(Text, Bool)> {
  wreath = parcels[8]
  turn = camera.opening(wreath.course.solid, wreath.tee)
  lens = Lens { turn, center: point(0.0, 0.0), scale }
  ghosts_of(wreath, next_postmark, ball_center(wreath.course.solid, wreath.tee, 0.0, lens), lens)
    .map(ghost => (ghost.name, ghost.named_at is not none))
}

test "the stamp and the next postmark show through the parcel, if they're hidden" {
  expect showing_through(none, 110.0) == [("stamp", true)]
  expect showing_through(0, 110.0) == [("stamp", true), ("P1", true)]
  expect showing_through(1, 110.0) == [("stamp", true)]
}

test "on a small stage, the stamp's name gives way to the postmark's" {
  expect showing_through(0, 55.0) == [("stamp", false), ("P1", true)]
}

// The stages go from a small phone's, on its side, to a large screen's.
test "however a parcel is turned, no name is under the ball, another name, the label or the mat" {
  (number, half_stage) = (each(0..parcels.size), each(56.0, 130.0, 400.0))
  (parcel, solid) = (parcels[number], parcels[number].course.solid)
  var turn = camera.opening(solid, parcel.tee)
  for step in 0..300 {
    turn = camera.pushed(turn, point(0.37, (F64(step) * 0.1).sin() * 0.5))
    lens = Lens { turn, center: point(0.0, 0.0), scale: half_stage / radius_of(solid) }
    ball = ball_center(solid, ([parcel.tee] + parcel.route)[step % 4], 0.0, lens)
    names = ghosts_of(parcel, step % 3, ball, lens).filter_map(ghost => ghost.named_at)
    for i, at in names {
      gap = ((at - ball).abs() - point(24.0, 12.0)).map(side => max(side, 0.0))
      expect gap.length() >= 0.066 * lens.scale
      expect names[..i].all(other => (at - other).abs().x >= 48.0 or (at - other).abs().y >= 24.0)

      // On a phone, those are at least 6 pixels above and below the stage.
      expect at.y.abs() + 12.0 <= half_stage + 6.0
    }
  }
}

test "a name is on its spot, and steps just clear of a ball that would cover it" {
  (parcel, solid) = (parcels[0], parcels[0].course.solid)
  lens = Lens { turn: camera.opening(solid, parcel.tee), center: point(0.0, 0.0), scale: 150.0 }
  stamp = parcel.course.stamp
  spot = lens.pixel_of(solid.faces[stamp.face].frame.in_space(stamp.at))

  // The ball's radius is 9.9 pixels, and half of a name's height is 13.
  for (ball, moved) in [
    (point(40.0, 0.0), 0.0),
    (point(0.0, 25.0), 0.0),
    (point(10.0, 5.0), -17.9),
    (point(-10.0, -5.0), 17.9),
  ] {
    expect (place_name(solid, stamp, spot + ball, lens) - spot - point(0.0, moved)).length() < 1e-6
  }
}
