// Which way the parcel is turned, and where it appears.
import ./game
import ./layout { Layout, measure }
import ./scene/camera { Goal }
import ./scene/lens { Lens }
import ./scene/playback
import ./scene/sight { radius_of }

// This is none until the page has been laid out.
pub var measured: Layout? = none

var turn = camera.opening(game.parcel.course.solid, game.parcel.tee)

live radius = radius_of(game.parcel.course.solid)
pub live stage_lens = @measured.map(it => lens_for(it))

live goal: Goal = match game.latest {
  some(putt) if game.phase == :rolling =>
    camera.following(game.parcel.course.solid, putt.shot, game.clock, @turn)
  else => camera.showing(game.parcel.course.solid, game.round.lie, @turn)
}

fn lens_for(page: Layout) -> Lens {
  room = page.stage.extent()
  Lens { turn: @turn, center: page.stage.middle(), scale: min(room.x, room.y) * 0.5 / @radius }
}

pub fn remeasure() { @measured = measure() }

task follow {
  run while game.phase == :rolling or not @goal.is_reached(@turn)

  var last_frame = await Window.next_frame()
  loop {
    now = await Window.next_frame()
    @turn = @goal.approach(@turn, playback.seconds_between(last_frame, now))
    last_frame = now
  }
}
