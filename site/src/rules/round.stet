// One attempt at one parcel.
import ./angle { Angle, degree, full_turn }
import ./ball { Ball, Spot }
import ./course { Course, Surface, stamp_size }
import ./geometry { slack }
import ./postmarks { Inking, Route, collects_in_turn, inkings_of }
import ./shot { Shot, soft_speed }

part proofs/round

// How far the hardest putt goes on bare paper.
const longest_putt = 10.0

pub type Degrees = Int where 0 <= it < 360
pub type Power = Int where 1 <= it <= 100

// Like a compass, `degrees` goes clockwise, from the top of the face that the ball is on. `power`
// is a percentage of the longest putt.
pub data Aim { degrees: Degrees = 105, power: Power = 25 }

pub fn Aim.heading(self) -> Angle {
  // Turning back by the aim's degrees leaves the ball heading straight up its face.
  claim (result + @degrees * degree) % full_turn == 90 * degree

  angle.wrapped((90 - @degrees) * degree)
}

pub fn Aim.speed(self) -> F64 {
  // On bare paper, each point of power is worth a tenth of a unit.
  claim result > 0.0
    and (result * result / (2.0 * Surface.paper.drag)).is_near(F64(@power) / 10.0, slack)

  range = longest_putt * F64(@power) / 100.0
  (2.0 * Surface.paper.drag * range).sqrt()
}

pub fn Aim.swung(self, degrees: Int) -> Aim {
  Aim { ..self, degrees: (@degrees + degrees).floor_mod(360) }
}

pub fn Aim.strengthened(self, amount: Int) -> Aim {
  Aim { ..self, power: (@power + amount).clamp(1, 100) }
}

// Steps of one degree and one percent skip no value, and leave the other one alone. So they lead
// from any aim and power to any other.
pub proof fn steps_are_exact(aim: Aim) {
  (degrees, power) = (aim.degrees, aim.power)
  claim aim.swung(1) == Aim { degrees: if degrees == 359 { 0 } else { degrees + 1 }, power }
  claim aim.swung(-1) == Aim { degrees: if degrees == 0 { 359 } else { degrees - 1 }, power }
  claim aim.strengthened(1) == Aim { degrees, power: if power == 100 { 100 } else { power + 1 } }
  claim aim.strengthened(-1) == Aim { degrees, power: if power == 1 { 1 } else { power - 1 } }
}

// The aim to offer once a shot is over. It points the way that the ball was going, or straight back
// from a corner that stopped it.
pub fn Aim.following(self, shot: Shot) -> Aim {
  claim result.power == @power

  onward = Aim { ..self, degrees: degrees_of(shot.finish().heading) }
  if shot.last_leg().event == :corner { onward.swung(180) } else { onward }
}

// The nearest aim to a heading.
pub fn degrees_of(heading: Angle) -> Degrees {
  (90 - (heading + degree / 2) / degree).floor_mod(360)
}

// What comes of striking the ball: the way that it goes, and the postmarks that it collects.
pub data Putt { shot: Shot, inkings: List<Inking> }

// A putt that hasn't been taken back, with the lie and the postmarks from just before it.
data KeptPutt { aim: Aim, lie: Spot, collected: Size }

// The first `collected` of the route's postmarks have been. Ordinary post has an empty route.
pub type Round {
  pub readonly course: Course,
  pub readonly route: Route,
  pub readonly lie: Spot,
  pub readonly collected: Size,
  kept: List<KeptPutt> = [],
}
  claim @collected <= @route.size
  claim every putt in @kept { putt.collected <= @route.size }

pub fn Round.new(take course: Course, tee: Spot, take route: Route = []) -> Round {
  claim identical(result.course, old course)
    and identical(result.lie, tee)
    and result.strokes() == 0
  claim identical(result.route, old route) and result.collected == 0

  Round { course, route, lie: tee, collected: 0 }
}

pub fn Round.strokes(self) -> Int { @kept.size }

// A ball that's too fast skids across the stamp. It has to stop there, with every postmark.
pub fn Round.is_delivered(self) -> Bool {
  spec off = (@lie.at - @course.stamp.at).abs()
  claim result
    == (@collected == @route.size
      and @lie.face == @course.stamp.face
      and off.x <= stamp_size.x / 2.0
      and off.y <= stamp_size.y / 2.0)

  @collected == @route.size and @course.is_on_stamp(@lie.face, @lie.at)
}

// The shot is struck from the round's lie with the aim's heading and speed, and played on the
// round's own course. So all that's claimed of a Shot holds of it.
pub spec fn is_shot_of(round: Round, aim: Aim, shot: Shot) -> Bool {
  struck = shot.legs[0].start
  struck.face == round.lie.face
    and identical(struck.at, round.lie.at)
    and struck.heading == aim.heading()
    and identical(struck.speed, aim.speed())
    and identical(shot, Shot(round.course, struck))
}

// The shot that this aim would give.
pub fn Round.preview(self, aim: Aim) -> Shot {
  claim is_shot_of(self, aim, result)
  claim terminates

  Shot(@course, Ball { face: @lie.face, at: @lie.at, heading: aim.heading(), speed: aim.speed() })
}

// Postmarks are only ink. Whichever a round has, or has collected, the ball goes the same way.
pub proof fn postmarks_never_move_the_ball(first: Round, second: Round, aim: Aim) {
  require identical(first.course, second.course), identical(first.lie, second.lie)

  claim identical(first.preview(aim), second.preview(aim))
}

// Each putt costs one stroke, and leaves the ball where the shot ends. There are none after
// delivery.
pub fn Round.putt(edit self, aim: Aim) -> Putt? {
  claim (result is none) == (old self).is_delivered()
  claim if result is none { identical(self, old self) }
  claim if result is some(putt) {
    last = putt.shot.legs[putt.shot.legs.size - 1]
    is_shot_of(old self, aim, putt.shot)
      and @strokes() == (old self).strokes() + 1
      and @lie.face == last.start.face
      and identical(@lie.at, last.start.ahead(last.length))
  }

  // It keeps the postmarks that it had, and adds just those that it reaches in turn.
  claim if result is some(putt) {
    identical(putt.inkings, inkings_of(putt.shot.legs, @route, old @collected))
      and collects_in_turn(putt.shot.legs, @route, old @collected, putt.inkings)
      and @collected == old @collected + putt.inkings.size
  }

  // A soft putt hops no string, wherever the ball lies.
  claim if result is some(putt) and aim.power <= 18 {
    every leg in putt.shot.legs { leg.event is not :hop(_) }
  }

  claim identical(@course, old @course) and identical(@route, old @route)
  claim terminates

  if @is_delivered() { return none }

  // A putt of 18% sets off at 1.697, and a Shot that's no faster than soft_speed hops no string.
  prove if aim.power <= 18 { aim.speed() <= soft_speed }
  shot = @preview(aim)
  inkings = inkings_of(shot.legs, @route, @collected)
  @kept.push(KeptPutt { aim, lie: @lie, collected: @collected })
  @lie = shot.finish().spot()
  @collected += inkings.size
  Putt { shot, inkings }
}

// Undoes the last putt, even one that delivered the parcel, and returns the aim that it was struck
// with.
pub fn Round.take_back(edit self) -> Aim? {
  claim (result is none) == ((old self).strokes() == 0)
  claim if result is none {
    identical(self, old self)
  } else {
    @strokes() == (old self).strokes() - 1
  }

  putt = try @kept.pop()
  @lie = putt.lie
  @collected = putt.collected
  putt.aim
}

expect Aim { degrees: 90 }.heading() == 0
expect Aim { degrees: 0 }.heading() == 90 * degree
expect Aim { power: 100 }.speed() == 4.0

test "an aim's heading gives back the same degrees" (aim: Aim) {
  expect degrees_of(aim.heading()) == aim.degrees
}
