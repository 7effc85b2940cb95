// One attempt at one parcel.
import ./angle { Angle, degree }
import ./ball { Ball, Spot }
import ./course { Course, Surface }
import ./shot { Shot }

// How far the hardest putt goes on bare paper.
const longest_putt = 10.0

pub type Degrees = Int where 0 <= it < 360
pub type Power = Int where 1 <= it <= 100

// Like a compass, `degrees` goes clockwise, from the top of the face that the ball is on. `power`
// is a percentage of the longest putt.
pub data Aim { degrees: Degrees = 105, power: Power = 25 }

pub fn Aim.heading(self) -> Angle { angle.wrapped((90 - @degrees) * degree) }

pub fn Aim.speed(self) -> F64 {
  range = longest_putt * F64(@power) / 100.0
  (2.0 * Surface.paper.drag * range).sqrt()
}

pub fn Aim.swung(self, degrees: Int) -> Aim {
  Aim { ..self, degrees: (@degrees + degrees).floor_mod(360) }
}

pub fn Aim.strengthened(self, amount: Int) -> Aim {
  Aim { ..self, power: (@power + amount).clamp(1, 100) }
}

// The nearest aim to a heading.
pub fn degrees_of(heading: Angle) -> Degrees {
  (90 - (heading + degree / 2) / degree).floor_mod(360)
}

pub type Round { pub readonly course: Course, pub readonly lie: Spot, pub readonly strokes: Int }
  claim @strokes >= 0

pub fn Round.new(take course: Course, tee: Spot) -> Round { Round { course, lie: tee, strokes: 0 } }

// A ball that's too fast skids across the stamp. It has to stop there.
pub fn Round.is_delivered(self) -> Bool { @course.is_on_stamp(@lie.face, @lie.at) }

// The shot that this aim would give.
pub fn Round.preview(self, aim: Aim) -> Shot {
  Shot(@course, Ball { face: @lie.face, at: @lie.at, heading: aim.heading(), speed: aim.speed() })
}

// Each putt costs one stroke, and leaves the ball where the shot ends. There are none after
// delivery.
pub fn Round.putt(edit self, aim: Aim) -> Shot? {
  claim (result is none) == (old self).is_delivered()
  claim if result is none { identical(self, old self) }
  claim if result is some(shot) {
    @strokes == old @strokes + 1
      and identical(shot.legs[0].start.at, old @lie.at)
      and shot.legs[0].start.face == old @lie.face
      and identical(@lie, shot.finish().spot())
  }

  claim terminates

  if @is_delivered() { return none }
  shot = @preview(aim)
  @lie = shot.finish().spot()
  @strokes += 1
  shot
}

expect Aim { degrees: 90 }.heading() == 0
expect Aim { degrees: 0 }.heading() == 90 * degree
expect Aim { power: 100 }.speed() == 4.0

test "an aim's heading gives back the same degrees" (aim: Aim) {
  expect degrees_of(aim.heading()) == aim.degrees
}
