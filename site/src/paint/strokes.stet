// Small drawing steps that the other painters share.
import browser
import math { tau }
import ../rules/geometry { Point }
import ../scene/lens { Projection }

pub type Pen = CanvasRenderingContext2D

const typewriter = `"Courier New", "Liberation Mono", monospace`

// Makes the pen draw in a face's own coordinates.
pub fn move_onto(pen: Pen, face: Projection) {
  pen.transform(face.right.x, face.right.y, face.up.x, face.up.y, face.origin.x, face.origin.y)
}

pub fn trace_line(pen: Pen, points: [Point]) {
  pen.begin_path()
  for at in points { pen.line_to(at.x, at.y) }
}

pub fn trace_outline(pen: Pen, corners: [Point]) {
  trace_line(pen, corners)
  pen.close_path()
}

pub fn trace_circle(pen: Pen, center: Point, radius: F64) {
  pen.begin_path()
  add_circle(pen, center, radius)
}

pub fn add_circle(pen: Pen, center: Point, radius: F64) {
  pen.move_to(center.x + radius, center.y)
  pen.arc(center.x, center.y, radius, 0, tau)
}

pub fn fill(pen: Pen, color: Str) {
  pen.fill_style = color
  pen.fill()
}

pub fn stroke(pen: Pen, color: Str, width: F64, dashes: [F64] = []) {
  pen.stroke_style = color
  pen.line_width = width
  pen.set_line_dash(dashes)
  pen.stroke()
}

// Prints on a face. Browsers don't draw tiny fonts well, so this shrinks a large one.
pub fn print(pen: Pen, words: Str, at: Point, height: F64, color: Str) {
  pen.save()
  pen.translate(at.x, at.y)
  pen.scale(height / 40.0, -height / 40.0)
  pen.font = "bold 40px {typewriter}"
  pen.fill_style = color
  pen.fill_text(words, 0, 0)
  pen.restore()
}
