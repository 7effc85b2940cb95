// The nine parcels, in the order that they're played.
import ./ball { Spot }
import ./course { Course, Loop }
import ./geometry { point, vector }
import ./postmarks { Route }
import ./round { Round }
import ./shapes
import ./solid { Solid }

pub type Paper = kraft | sky | rose | saffron | cocoa | plum | mint | airmail | midnight

// The two ways to play a parcel.
pub table Post | title: Str {
  ordinary     | "Ordinary post"
  registered   | "Registered post"
}

// `par` is for ordinary post, and `route` for registered post.
pub data Parcel {
  name: Text,
  note: Text,
  paper: Paper,
  par: Int,
  course: Course,
  tee: Spot,
  route: Route,
} where route.size == 3

pub fn Parcel.par_by(self, post: Post) -> Int {
  if post == :registered { @par + 2 } else { @par }
}

pub fn Parcel.round_by(self, post: Post) -> Round {
  claim identical(result.course, @course) and identical(result.lie, @tee)
  claim result.strokes() == 0 and result.collected == 0
  claim if post == :registered { identical(result.route, @route) } else { result.route.is_empty() }

  Round(@course, @tee, route: if post == :registered { @route } else { [] })
}

pub const parcels: List<Parcel> = [
  small_box(),
  shoebox(),
  books(),
  pyramid(),
  chocolate(),
  hatbox(),
  tea(),
  picture_frame(),
  wreath(),
]

const across = vector(1.0, 0.0, 0.0)
const upward = vector(0.0, 1.0, 0.0)
const forward = vector(0.0, 0.0, 1.0)

fn spot(solid: Solid, face: Str, x: F64, y: F64) -> Spot {
  Spot { face: solid.face_named(face), at: point(x, y) }
}

fn small_box() -> Parcel {
  solid = shapes.box(1.7, 1.5, 1.7)
  Parcel {
    name: "The Small Box",
    note: "The stamp is underneath. Putt straight over the edges, and stop on it.",
    paper: :kraft,
    par: 2,
    course: Course(solid, spot(solid, "Bottom", 0.2, 0.0)),
    tee: spot(solid, "Top", -0.2, 0.2),
    // One long diagonal goes through the middles of three walls.
    route: [
      spot(solid, "Right", 0.0, 0.0),
      spot(solid, "Front", 0.0, 0.0),
      spot(solid, "Left", 0.0, 0.0),
    ],
  }
}

fn shoebox() -> Parcel {
  solid = shapes.box(2.6, 1.1, 1.6)
  tapes = [Loop { axis: forward }]
  Parcel {
    name: "The Shoebox",
    note: "Tape is slick. A gentle putt along it goes a long way.",
    paper: :sky,
    par: 2,
    course: Course(solid, spot(solid, "Bottom", -0.5, -0.5), tapes: tapes),
    tee: spot(solid, "Top", -0.7, -0.45),
    // This is a lap and a half, drifting across the tape.
    route: [
      spot(solid, "Right", 0.0, 0.0),
      spot(solid, "Top", 0.0, 0.2),
      spot(solid, "Left", -0.35, 0.2),
    ],
  }
}

fn books() -> Parcel {
  solid = shapes.box(2.3, 1.2, 1.8)
  strings = [Loop { axis: across }, Loop { axis: forward }]
  Parcel {
    name: "The Books",
    note: "String turns back a slow or glancing ball. Hit it hard and square to hop over.",
    paper: :rose,
    par: 3,
    course: Course(solid, spot(solid, "Bottom", 0.6, 0.45), strings: strings),
    tee: spot(solid, "Top", -0.6, -0.45),
    // The ball hops one string, and banks off the other.
    route: [
      spot(solid, "Top", 0.6, -0.35),
      spot(solid, "Right", -0.6, 0.3),
      spot(solid, "Front", 0.85, -0.3),
    ],
  }
}

fn pyramid() -> Parcel {
  solid = shapes.pyramid(4, 1.7, 2.0)
  tapes = [Loop { axis: upward, offset: -0.2 }]
  Parcel {
    name: "The Paperweight",
    note: "A line that starts level doesn't stay level. And mind the tip: corners stop the ball.",
    paper: :saffron,
    par: 2,
    course: Course(solid, spot(solid, "Side C", 0.0, 0.3), tapes: tapes),
    tee: spot(solid, "Side A", 0.0, 0.1),
    // The ball goes down past the stamp, under the base, and up the other side.
    route: [
      spot(solid, "Side B", 0.0, 0.25),
      spot(solid, "Base", 0.0, 0.0),
      spot(solid, "Side D", 0.0, 0.25),
    ],
  }
}

fn chocolate() -> Parcel {
  solid = shapes.prism(3, 1.05, 3.0)
  tapes = [Loop { axis: upward }]
  strings = [Loop { axis: upward, offset: 0.55 }]
  Parcel {
    name: "The Chocolate",
    note: "Three long sides make a fine spiral, if the string lets you through.",
    paper: :cocoa,
    par: 3,
    course: Course(solid, spot(solid, "Side C", -0.2, 1.05), tapes: tapes, strings: strings),
    tee: spot(solid, "Side A", -0.2, -0.9),
    // The ball sets off the wrong way, and goes over both ends.
    route: [
      spot(solid, "Bottom", 0.35, -0.25),
      spot(solid, "Side B", 0.0, 0.0),
      spot(solid, "Top", 0.0, 0.5),
    ],
  }
}

fn hatbox() -> Parcel {
  solid = shapes.prism(6, 1.35, 1.4)
  tapes = [Loop { axis: upward, offset: 0.35 }]
  strings = [Loop { axis: across }]
  Parcel {
    name: "The Hatbox",
    note: "Go round the band, or over the lid.",
    paper: :plum,
    par: 3,
    course: Course(solid, spot(solid, "Side E", 0.0, -0.3), tapes: tapes, strings: strings),
    tee: spot(solid, "Side B", 0.0, -0.25),
    // The ball goes under, up to the lid, and off the string onto the stamp.
    route: [
      spot(solid, "Side A", -0.35, -0.2),
      spot(solid, "Side F", 0.0, 0.1),
      spot(solid, "Top", -0.5, 0.85),
    ],
  }
}

fn tea() -> Parcel {
  solid = shapes.pyramid(3, 1.8, 2.55)
  strings = [Loop { axis: upward, offset: -0.2 }]
  Parcel {
    name: "The Tea Packet",
    note: "Every face touches every other, so a long putt comes back from anywhere.",
    paper: :mint,
    par: 3,
    course: Course(solid, spot(solid, "Side A", 0.0, 0.35), strings: strings),
    tee: spot(solid, "Base", 0.3, 0.1),
    // The ball comes back across the base before it climbs.
    route: [
      spot(solid, "Base", -0.65, 0.05),
      spot(solid, "Side B", 0.7, -0.05),
      spot(solid, "Side C", -0.4, 0.45),
    ],
  }
}

fn picture_frame() -> Parcel {
  solid = shapes.holed_box(2.9, 1.1, 1.2)
  tapes = [Loop { axis: across }]
  Parcel {
    name: "The Picture Frame",
    note: "There's a hole through this one, and the ball can follow it down.",
    paper: :airmail,
    par: 3,
    course: Course(solid, spot(solid, "Under back", 0.52, 0.08), tapes: tapes),
    tee: spot(solid, "Top front", -0.55, -0.05),
    // The ball goes down the outside, up through the hole, and down again.
    route: [
      spot(solid, "Right", 0.0, 0.0),
      spot(solid, "Inner right", 0.3, 0.1),
      spot(solid, "Back", 0.0, 0.0),
    ],
  }
}

fn wreath() -> Parcel {
  solid = shapes.holed_box(2.8, 1.3, 1.3)
  tapes = [Loop { axis: across }]
  strings = [Loop { axis: forward }]
  Parcel {
    name: "The Wreath",
    note: "Somebody has stuck the stamp inside the hole.",
    paper: :midnight,
    par: 4,
    course: Course(solid, spot(solid, "Inner left", 0.36, 0.09), tapes: tapes, strings: strings),
    tee: spot(solid, "Front", 0.7, 0.0),
    // The ball winds through the hole like a ribbon.
    route: [
      spot(solid, "Inner front", 0.2, 0.05),
      spot(solid, "Front", 0.0, 0.0),
      spot(solid, "Left", 0.35, 0.0),
    ],
  }
}
