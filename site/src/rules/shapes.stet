// The shapes that parcels come in. Each is built from level rings of corners, which go
// counterclockwise as seen from above and start at the front left.
import math { tau }
import ./geometry { Vector, vector }
import ./solid { Outline, Solid }

const box_walls: List<Text> = ["Front", "Right", "Back", "Left"]

pub fn box(width: F64, height: F64, depth: F64) -> Solid {
  capped(rectangle(width, depth, -height / 2.0), rectangle(width, depth, height / 2.0), box_walls)
}

pub fn prism(sides: Size, radius: F64, height: F64) -> Solid {
  (lower, upper) = (polygon(sides, radius, -height / 2.0), polygon(sides, radius, height / 2.0))
  capped(lower, upper, lettered(sides))
}

// A pyramid's center of mass is a quarter of the way up, and it's built to turn about that.
pub fn pyramid(sides: Size, radius: F64, height: F64) -> Solid {
  base = polygon(sides, radius, -height * 0.25)
  tip = vector(0.0, height * 0.75, 0.0)
  names = lettered(sides)
  slopes = List.filled_by(sides, i => {
    Outline { name: names[i], corners: [base[i], base[(i + 1) % sides], tip] }
  })

  Solid(slopes + [Outline { name: "Base", corners: base.reversed() }])
}

// A square box with a square hole from top to bottom. Four flaps slope down to each end of the
// hole, so each of them is a face of its own.
pub fn holed_box(width: F64, height: F64, hole: F64) -> Solid {
  (rim, lip) = (height / 2.0, height * 0.34)
  (lower, upper) = (rectangle(width, width, -rim), rectangle(width, width, rim))
  (hole_bottom, hole_top) = (rectangle(hole, hole, -lip), rectangle(hole, hole, lip))
  Solid(
    walls(lower, upper, box_walls)
      + walls(upper, hole_top, box_walls.map(wall => "Top {wall.lower_ascii()}"))
      + walls(hole_top, hole_bottom, box_walls.map(wall => "Inner {wall.lower_ascii()}"))
      + walls(hole_bottom, lower, box_walls.map(wall => "Under {wall.lower_ascii()}"))
  )
}

fn capped(lower: [Vector], upper: [Vector], names: [Text]) -> Solid {
  top = Outline { name: "Top", corners: upper }
  bottom = Outline { name: "Bottom", corners: lower.reversed() }
  Solid(walls(lower, upper, names) + [top, bottom])
}

fn walls(lower: [Vector], upper: [Vector], names: [Text]) -> List<Outline> {
  List.filled_by(names.size, i => {
    next = (i + 1) % names.size
    Outline { name: names[i], corners: [lower[i], lower[next], upper[next], upper[i]] }
  })
}

fn rectangle(width: F64, depth: F64, y: F64) -> List<Vector> {
  (x, z) = (width / 2.0, depth / 2.0)
  [vector(-x, y, z), vector(x, y, z), vector(x, y, -z), vector(-x, y, -z)]
}

fn polygon(sides: Size, radius: F64, y: F64) -> List<Vector> {
  List.filled_by(sides, i => {
    around = (F64(i) - 0.5) / F64(sides) * tau
    vector(radius * around.sin(), y, radius * around.cos())
  })
}

fn lettered(count: Size) -> List<Text> { List.filled_by(count, i => "Side {"ABCDEFGH"[i..i + 1]}") }
