// What the pointer does on the stage. Pulling back from the ball aims a putt, and any other drag
// turns the parcel.
import extra/gestures
import ./game
import ./rules/geometry { Point, point }
import ./rules/round { Aim }
import ./scene/lens { Projection }
import ./scene/pull { Reach, aim_of, grip_radius, reach_within }
import ./scene/sight { is_out_of_sight }
import ./viewpoint

// A pull that's under way. If it's called off, the aim goes back to `earlier_aim`.
pub data Hold {
  pointer: Int,
  pressed_at: Point,
  at: Point,
  earlier_aim: Aim,
  is_taut: Bool = false,
}

pub var hold: Hold? = none
var turning = gestures.Pointers.new()

// The ball's face, if the ball can be taken hold of.
live green: Projection? = find_green()

// The pixel where the ball can be taken hold of.
pub live grip: Point? = @green.map(face => face.pixel_of(game.round.lie.at))

fn find_green() -> Projection? {
  lens = try viewpoint.stage_lens
  solid = game.parcel.course.solid
  if game.phase != :aiming or is_out_of_sight(solid, game.round.lie, lens) { return none }
  lens.project(solid.faces[game.round.lie.face].frame)
}

fn pixel_of(event: PointerEvent) -> Point? {
  (try viewpoint.measured).stage.low + point(event.x, event.y)
}

pub fn press(event: PointerEvent) {
  if @hold is not none { return call_off() }
  if event.button != 0 { return }
  at = pixel_of(event) else return
  if @turning.count() == 0 and @grip is some(ball) and (at - ball).length() <= grip_radius {
    @hold = Hold { pointer: event.id, pressed_at: at, at, earlier_aim: game.aim }
    viewpoint.hold_still()
  } else {
    @turning.press(event)
  }
}

pub fn move(event: PointerEvent) {
  if @hold is some(held) and held.pointer == event.id {
    pull_to(held, event)
  } else if @turning.move(event) is some(motion) {
    viewpoint.push(point(motion.dx, motion.dy))
  }
}

fn pull_to(held: Hold, event: PointerEvent) {
  (some(at), some(face), some(ball)) = (pixel_of(event), @green, @grip) else return
  aim = aim_of(at - ball, face, reach_for(held.pressed_at - ball, at - ball, event))
  @hold = Hold { ..held, at, is_taut: aim is not none }
  game.set_aim(aim else held.earlier_aim)
}

fn reach_for(grasp: Point, pull: Point, event: PointerEvent) -> Reach {
  (width, height) = Window.size()
  usual = min(event.width, event.height) * 0.4
  ball = point(event.client_x, event.client_y) - pull
  reach_within(point(F64(width), F64(height)), ball, grasp, pull, usual)
}

pub fn lift(event: PointerEvent) {
  @turning.lift(event)
  held = @hold else return
  if held.pointer != event.id { return }
  @hold = none
  if held.is_taut { game.putt() }
}

pub fn cancel(event: PointerEvent) {
  @turning.cancel(event)
  call_off()
}

pub fn call_off() {
  held = @hold else return
  @hold = none
  game.set_aim(held.earlier_aim)
}

// A button that's let go in another window may never be reported.
task let_go_on_blur {
  loop {
    await Window.wait_for(["blur"])
    @turning = gestures.Pointers.new()
    call_off()
  }
}
