import ../rules/geometry { vector }

// A window, and its stage. These are the tightest below the ball, to each side and above it.
pub const windows = [
  (point(568.0, 320.0), Bounds { low: point(12.0, 174.0), high: point(241.0, 314.0) }),
  (point(704.0, 320.0), Bounds { low: point(12.0, 192.0), high: point(299.0, 314.0) }),
  (point(568.0, 500.0), Bounds { low: point(12.0, 174.0), high: point(241.0, 494.0) }),
  (point(320.0, 900.0), Bounds { low: point(12.0, 200.0), high: point(308.0, 560.0) }),
  (point(1280.0, 800.0), Bounds { low: point(305.0, 51.0), high: point(975.0, 502.0) }),
]

test "the parcel fills the stage unless the ball needs room, and then shrinks by just enough" {
  (window, stage) = windows[0]
  roomy_lens = framing(Turn.identity(), 2.0, vector(1.0, -0.5, 0.0), stage, window)
  expect roomy_lens.center == stage.middle() and roomy_lens.scale == 35.0

  // The stage's top is 96 pixels above where the ball has to be.
  lens = framing(Turn.identity(), 2.0, vector(0.0, -2.0, 0.0), stage, window)
  expect lens.center == point(126.5, 222.0) and lens.scale == 24.0
}
