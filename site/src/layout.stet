// Where things are on the canvas. The style sheet lays out the page, and this measures it.
import browser
import ./rules/geometry { Point, point }
import ./rules/placement { Bounds }

// All of these are in CSS pixels, from the canvas's top left corner. The parcel hangs on the stage.
pub data Layout { extent: Point, pixel_ratio: F64, stage: Bounds }

pub fn measure() -> Layout? {
  canvas = area_of(try document.query_selector("#picture"))
  stage = area_of(try document.query_selector("#stage"))
  Layout {
    extent: canvas.extent(),
    pixel_ratio: window.device_pixel_ratio,
    stage: Bounds { low: stage.low - canvas.low, high: stage.high - canvas.low },
  }
}

fn area_of(element: Element) -> Bounds {
  box = element.get_bounding_client_rect()
  Bounds { low: point(box.left, box.top), high: point(box.right, box.bottom) }
}
