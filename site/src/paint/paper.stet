// The wrapping papers.
import browser
import ../rules/bounds { Bounds }
import ../rules/geometry { point }
import ../rules/parcels { Paper }
import ./strokes { Pen, add_circle, fill, stroke }

type Pattern = ribs | dots | stripes | checks | sparkles

// `ink` has to be easy to read on `ground`, while `figure` stays quiet.
pub data Look { ground: Str, figure: Str, ink: Str, pattern: Pattern }

pub table look_of(paper: Paper) -> Look {
  :kraft    => Look { ground: "#d9a869", figure: "#d09e5f", ink: "#4d2e12", pattern: :ribs }
  :sky      => Look { ground: "#86bfe0", figure: "#a5d2ea", ink: "#123a5a", pattern: :dots }
  :rose     => Look { ground: "#e58f86", figure: "#eca59b", ink: "#5c1a1e", pattern: :checks }
  :saffron  => Look { ground: "#eeb23f", figure: "#f4c465", ink: "#583005", pattern: :sparkles }
  :cocoa    => Look { ground: "#8f5a3e", figure: "#9c6849", ink: "#ffedd2", pattern: :stripes }
  :plum     => Look { ground: "#9a68a8", figure: "#ad80b9", ink: "#fff0fa", pattern: :dots }
  :mint     => Look { ground: "#8fcfae", figure: "#a8ddc0", ink: "#12452f", pattern: :stripes }
  :airmail  => Look { ground: "#d9cdb4", figure: "#cbbda2", ink: "#25406e", pattern: :checks }
  :midnight => Look { ground: "#4a68b0", figure: "#6f8acb", ink: "#fff3cf", pattern: :sparkles }
}

pub fn cover(pen: Pen, area: Bounds, look: Look) {
  pen.fill_style = look.ground
  pen.fill_rect(area.low.x, area.low.y, area.extent().x, area.extent().y)
  pen.begin_path()
  match look.pattern {
    :ribs => rule(pen, area, 0.07, 0.0)
    :stripes => rule(pen, area, 0.26, 1.0)
    :checks => {
      rule(pen, area, 0.36, 1.0)
      rule(pen, area, 0.36, -1.0)
    }
    :dots | :sparkles => scatter(pen, area, look.pattern)
  }

  match look.pattern {
    :ribs | :checks => stroke(pen, look.figure, 0.018)
    :stripes => stroke(pen, look.figure, 0.07)
    :dots | :sparkles => fill(pen, look.figure)
  }
}

// The multiples of `spacing` that reach from `low` to `high`.
fn marks(low: F64, high: F64, spacing: F64) -> List<F64> {
  first = (low / spacing).floor()
  count = ((high / spacing).ceil() - first).to_int_clamped(0, 1000) + 1
  List.filled_by(count, i => (first + F64(i)) * spacing)
}

// Parallel lines, which go `slant` sideways for each unit that they go up.
fn rule(pen: Pen, area: Bounds, spacing: F64, slant: F64) {
  overhang = area.extent().y * slant.abs()
  for x in marks(area.low.x - overhang, area.high.x + overhang, spacing) {
    pen.move_to(x + area.low.y * slant, area.low.y)
    pen.line_to(x + area.high.y * slant, area.high.y)
  }
}

fn scatter(pen: Pen, area: Bounds, pattern: Pattern) {
  for row, y in marks(area.low.y, area.high.y, 0.2) {
    for column in marks(area.low.x - 0.2, area.high.x, 0.36) {
      x = column + F64(row % 2) * 0.18
      if pattern == :dots { add_circle(pen, point(x, y), 0.04) } else { add_sparkle(pen, x, y) }
    }
  }
}

fn add_sparkle(pen: Pen, x: F64, y: F64) {
  pen.move_to(x, y - 0.07)
  for (dx, dy) in [(0.07, 0.0), (0.0, 0.07), (-0.07, 0.0), (0.0, -0.07)] {
    pen.quadratic_curve_to(x, y, x + dx, y + dy)
  }
}
