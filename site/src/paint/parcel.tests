import ../rules/parcels { parcels }
import ../scene/camera

// What shows through the Wreath as it's first seen, and whether that's named.
fn showing_through(next_postmark: Size?, scale: F64) -> List<(Text, Bool)> {
  wreath = parcels[8]
  turn = camera.opening(wreath.course.solid, wreath.tee)
  ghosts_of(wreath, next_postmark, Lens { turn, center: point(0.0, 0.0), scale })
    .map(ghost => (ghost.name, ghost.is_named))
}

test "the stamp and the next postmark show through the parcel, if they're hidden" {
  expect showing_through(none, 110.0) == [("stamp", true)]
  expect showing_through(0, 110.0) == [("stamp", true), ("P1", true)]
  expect showing_through(1, 110.0) == [("stamp", true)]
}

test "on a small stage, the stamp's name gives way to the postmark's" {
  expect showing_through(0, 55.0) == [("stamp", false), ("P1", true)]
}
