// Where things are on the canvas. The style sheet lays out the page, and this measures it.
import browser
import ./rules/bounds { Bounds }
import ./rules/geometry { Point, point }

// All of these are in CSS pixels, from the canvas's top left corner.
pub data Layout { extent: Point, pixel_ratio: F64, stage: Bounds, strip: Bounds }

pub fn measure() -> Layout? {
  canvas = try area_of("#picture", point(0.0, 0.0))
  Layout {
    extent: canvas.extent(),
    pixel_ratio: window.device_pixel_ratio,
    stage: try area_of("#stage", canvas.low),
    strip: try area_of("#strip", canvas.low),
  }
}

fn area_of(selector: Str, origin: Point) -> Bounds? {
  box = (try document.query_selector(selector)).get_bounding_client_rect()
  Bounds { low: point(box.left, box.top) - origin, high: point(box.right, box.bottom) - origin }
}
