// The space where the parcel hangs. The canvas draws it, and this hears the pointer.
import ./game
import ./hand
import ./overlay
import ./rules/bounds { Bounds }
import ./rules/geometry { point }
import ./viewpoint

// The pixels that the hint takes up, and the step from the grip's middle to its own. They follow
// from `.grip span` in stage.css, and a test holds them to it.
const hint_extent = point(144.0, 26.0)
const hint_step = point(0.0, -51.0)

live face_name = game.parcel.course.solid.faces[game.ball_spot.face].name
live stamp_face_name = game.parcel.course.solid.faces[game.parcel.course.stamp.face].name

// The hint is for the first parcel's tee, and it gives way to a caption or the aim's dots.
fn has_hint() -> Bool {
  if game.round.strokes() > 0 or game.number != 0 or hand.hold is not none { return false }
  grip = hand.grip else return false
  not overlay.is_taken(Bounds.centered(grip + hint_step, hint_extent))
}

pub view Stage() {
  <div
    id="stage"
    role="img"
    tabindex="0"
    aria-label="{game.parcel.name}. The ball is on {@face_name}, and the stamp on {@stamp_face_name}."
    class.holding={hand.hold is not none}
    on.pointerdown={hand.press(event)}
    on.pointermove={hand.move(event)}
    on.pointerup={hand.lift(event)}
    on.pointercancel={hand.cancel(event)}
  >
    if hand.grip is some(ball) and viewpoint.measured is some(page) {
      at = ball - page.stage.low
      <div class="grip" style.left="{at.x}px" style.top="{at.y}px">
        if has_hint() { <span>"Pull back, and let go"</span> }
      </div>
    }
  </div>
}
