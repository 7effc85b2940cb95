// Upright rectangles, on a face, on the strip's table or on the canvas.
import ./geometry { Point }

pub data Bounds { low: Point, high: Point }

pub fn Bounds.around(points: [Point]) -> Bounds {
  var low = points[0], high = points[0]
  for at in points {
    low = low.min(at)
    high = high.max(at)
  }

  Bounds { low, high }
}

pub fn Bounds.centered(middle: Point, extent: Point) -> Bounds {
  Bounds { low: middle - extent / 2.0, high: middle + extent / 2.0 }
}

pub fn Bounds.extent(self) -> Point { @high - @low }

pub fn Bounds.middle(self) -> Point { (@low + @high) / 2.0 }

pub fn Bounds.holds(self, other: Bounds) -> Bool {
  @low.x <= other.low.x
    and @low.y <= other.low.y
    and other.high.x <= @high.x
    and other.high.y <= @high.y
}

pub fn Bounds.overlaps(self, other: Bounds) -> Bool {
  @low.x < other.high.x
    and @low.y < other.high.y
    and other.low.x < @high.x
    and other.low.y < @high.y
}
