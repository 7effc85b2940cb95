// Which way the parcel is turned, and where it appears.
import ./game
import ./layout { Layout, measure }
import ./rules/ball { Spot }
import ./rules/geometry { Point }
import ./scene/camera { Goal }
import ./scene/framing { framing }
import ./scene/lens { Lens }
import ./scene/playback
import ./scene/sight { is_out_of_sight, radius_of }

pub type Subject = ball | postmark | stamp | nothing

// This is none until the page has been laid out.
pub var measured: Layout? = none

var subject = Subject.nothing
var turn = camera.opening(game.parcel.course.solid, game.parcel.tee)

live radius = radius_of(game.parcel.course.solid)
pub live stage_lens = @measured.map(it => lens_for(it))

// A rolling ball is always followed. Otherwise the parcel turns to show the subject, if there is
// one.
live goal: Goal? = match game.latest {
  some(putt) if game.phase == :rolling =>
    camera.following(game.parcel.course.solid, putt.shot, game.clock, @turn)
  else => @subject_spot.map(spot => camera.showing(game.parcel.course.solid, spot, @turn))
}

live subject_spot: Spot? = match @subject {
  :ball => game.round.lie
  :postmark => game.next_ring
  :stamp => game.parcel.course.stamp
  :nothing => none
}

// What the player may want to find: the ball if they've turned away from it, and else what it
// has to reach next.
pub live sought: Subject = match (@subject, @stage_lens) {
  (:postmark | :stamp, _) => :ball
  (:nothing, some(lens)) if is_out_of_sight(game.parcel.course.solid, game.round.lie, lens) => :ball
  else => if game.next_ring is none { :stamp } else { :postmark }
}

live is_turning = game.phase == :rolling or (@goal is some(it) and not it.is_reached(@turn))

fn lens_for(page: Layout) -> Lens {
  ball = game.parcel.course.solid.faces[game.ball_spot.face].frame.in_space(game.ball_spot.at)
  framing(@turn, @radius, ball, page.stage, page.extent)
}

pub fn remeasure() { @measured = measure() }

pub fn reset() {
  @subject = :nothing
  @turn = camera.opening(game.parcel.course.solid, game.parcel.tee)
}

pub fn hold_still() { @subject = :nothing }

pub fn show_ball() { @subject = :ball }

// Turns to whatever is `sought`.
pub fn find_other() {
  if game.phase != :rolling { @subject = @sought }
}

// Turns the parcel as if its near side were dragged by this many pixels.
pub fn push(pixels: Point) {
  lens = @stage_lens else return
  if game.phase == :rolling { return }
  @subject = :nothing
  @turn = camera.pushed(@turn, pixels / (lens.scale * @radius * 0.7))
}

task follow {
  run while @is_turning

  var last_frame = await Window.next_frame()
  loop {
    now = await Window.next_frame()
    if @goal is some(it) {
      @turn = it.approach(@turn, playback.seconds_between(last_frame, now))
    }

    last_frame = now
  }
}

task return_to_ball {
  run while game.phase == :rolling

  @subject = :ball
}
