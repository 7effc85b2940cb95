// Draws the captions that scene/captions.stet has placed, in the font that it made room for.
import browser
import ../rules/geometry { Point, point }
import ../scene/captions { Caption, baseline_drop, font, halo_width, line_height, pin_width }
import ./strokes { Pen, stroke, trace_line }

// A caption may fall on any paper or on the table, so it brings its own background.
const ink = "#2b2118"
const halo = "#fbf3e0"

pub fn draw_caption(pen: Pen, caption: Caption) {
  middle = caption.area.middle()
  if caption.pinned_to is some(end) {
    trace_line(pen, [middle, end])
    stroke(pen, halo, pin_width)
    stroke(pen, ink, 1.0)
  }

  // The upper line comes last, so that the other's halo can't cut its tails.
  (upper, lower) = caption.lines
  draw_line(pen, lower, middle + point(0.0, line_height / 2.0))
  draw_line(pen, upper, middle - point(0.0, line_height / 2.0))
}

fn draw_line(pen: Pen, words: Str, middle: Point) {
  pen.save()
  pen.font = font
  pen.text_align = :center
  pen.stroke_style = halo
  pen.line_width = halo_width
  pen.stroke_text(words, middle.x, middle.y + baseline_drop)
  pen.fill_style = ink
  pen.fill_text(words, middle.x, middle.y + baseline_drop)
  pen.restore()
}
