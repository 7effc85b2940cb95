// The nine parcels, in the order that they're played.
import ./ball { Spot }
import ./course { Course, Loop }
import ./geometry { point, vector }
import ./shapes
import ./solid { Solid }

pub type Paper = kraft | sky | rose | saffron | cocoa | plum | mint | airmail | midnight

pub data Parcel { name: Text, note: Text, paper: Paper, par: Int, course: Course, tee: Spot }

pub const parcels: List<Parcel> = [
  small_box(),
  shoebox(),
  books(),
  pyramid(),
  chocolate(),
  hatbox(),
  tea(),
  picture_frame(),
  wreath(),
]

const across = vector(1.0, 0.0, 0.0)
const upward = vector(0.0, 1.0, 0.0)
const forward = vector(0.0, 0.0, 1.0)

fn spot(solid: Solid, face: Str, x: F64, y: F64) -> Spot {
  Spot { face: solid.face_named(face), at: point(x, y) }
}

fn small_box() -> Parcel {
  solid = shapes.box(1.7, 1.5, 1.7)
  Parcel {
    name: "The Small Box",
    note: "The stamp is underneath. Putt straight over the edges, and stop on it.",
    paper: :kraft,
    par: 2,
    course: Course(solid, spot(solid, "Bottom", 0.2, 0.0)),
    tee: spot(solid, "Top", -0.2, 0.2),
  }
}

fn shoebox() -> Parcel {
  solid = shapes.box(2.6, 1.1, 1.6)
  tapes = [Loop { axis: forward }]
  Parcel {
    name: "The Shoebox",
    note: "Tape is slick. A gentle putt along it goes a long way.",
    paper: :sky,
    par: 2,
    course: Course(solid, spot(solid, "Bottom", -0.5, -0.5), tapes: tapes),
    tee: spot(solid, "Top", -0.7, -0.45),
  }
}

fn books() -> Parcel {
  solid = shapes.box(2.3, 1.2, 1.8)
  strings = [Loop { axis: across }, Loop { axis: forward }]
  Parcel {
    name: "The Books",
    note: "String turns back a slow or glancing ball. Hit it hard and square to hop over.",
    paper: :rose,
    par: 3,
    course: Course(solid, spot(solid, "Bottom", 0.6, 0.45), strings: strings),
    tee: spot(solid, "Top", -0.6, -0.45),
  }
}

fn pyramid() -> Parcel {
  solid = shapes.pyramid(4, 1.7, 2.0)
  tapes = [Loop { axis: upward, offset: -0.2 }]
  Parcel {
    name: "The Paperweight",
    note: "A line that starts level doesn't stay level. And mind the tip: corners stop the ball.",
    paper: :saffron,
    par: 2,
    course: Course(solid, spot(solid, "Side C", 0.0, 0.3), tapes: tapes),
    tee: spot(solid, "Side A", 0.0, 0.1),
  }
}

fn chocolate() -> Parcel {
  solid = shapes.prism(3, 1.05, 3.0)
  tapes = [Loop { axis: upward }]
  strings = [Loop { axis: upward, offset: 0.55 }]
  Parcel {
    name: "The Chocolate",
    note: "Three long sides make a fine spiral, if the string lets you through.",
    paper: :cocoa,
    par: 3,
    course: Course(solid, spot(solid, "Side C", -0.2, 1.05), tapes: tapes, strings: strings),
    tee: spot(solid, "Side A", -0.2, -0.9),
  }
}

fn hatbox() -> Parcel {
  solid = shapes.prism(6, 1.35, 1.4)
  tapes = [Loop { axis: upward, offset: 0.35 }]
  strings = [Loop { axis: across }]
  Parcel {
    name: "The Hatbox",
    note: "Go round the band, or over the lid.",
    paper: :plum,
    par: 3,
    course: Course(solid, spot(solid, "Side E", 0.0, -0.3), tapes: tapes, strings: strings),
    tee: spot(solid, "Side B", 0.0, -0.25),
  }
}

fn tea() -> Parcel {
  solid = shapes.pyramid(3, 1.8, 2.55)
  strings = [Loop { axis: upward, offset: -0.2 }]
  Parcel {
    name: "The Tea Packet",
    note: "Every face touches every other, so a long putt comes back from anywhere.",
    paper: :mint,
    par: 3,
    course: Course(solid, spot(solid, "Side A", 0.0, 0.35), strings: strings),
    tee: spot(solid, "Base", 0.3, 0.1),
  }
}

fn picture_frame() -> Parcel {
  solid = shapes.holed_box(2.9, 1.1, 1.2)
  tapes = [Loop { axis: across }]
  Parcel {
    name: "The Picture Frame",
    note: "There's a hole through this one, and the ball can follow it down.",
    paper: :airmail,
    par: 3,
    course: Course(solid, spot(solid, "Under back", 0.52, 0.08), tapes: tapes),
    tee: spot(solid, "Top front", -0.55, -0.05),
  }
}

fn wreath() -> Parcel {
  solid = shapes.holed_box(2.8, 1.3, 1.3)
  tapes = [Loop { axis: across }]
  strings = [Loop { axis: forward }]
  Parcel {
    name: "The Wreath",
    note: "Somebody has stuck the stamp inside the hole.",
    paper: :midnight,
    par: 4,
    course: Course(solid, spot(solid, "Inner left", 0.36, 0.09), tapes: tapes, strings: strings),
    tee: spot(solid, "Front", 0.7, 0.0),
  }
}
