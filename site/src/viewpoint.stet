// Which way the parcel is turned, and where it appears.
import ./game
import ./layout { Layout, measure }
import ./scene/camera
import ./scene/lens { Lens }
import ./scene/sight { radius_of }

// This is none until the page has been laid out.
pub var measured: Layout? = none

var turn = camera.opening(game.parcel.course.solid, game.parcel.tee)

live radius = radius_of(game.parcel.course.solid)
pub live stage_lens = @measured.map(it => lens_for(it))

fn lens_for(page: Layout) -> Lens {
  room = page.stage.extent()
  Lens { turn: @turn, center: page.stage.middle(), scale: min(room.x, room.y) * 0.5 / @radius }
}

pub fn remeasure() { @measured = measure() }
