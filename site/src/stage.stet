// The space where the parcel hangs. The canvas draws it, and this hears the pointer.
import ./game
import ./hand
import ./viewpoint

live face_name = game.parcel.course.solid.faces[game.ball_spot.face].name
live stamp_face_name = game.parcel.course.solid.faces[game.parcel.course.stamp.face].name

pub view Stage() {
  <div
    id="stage"
    role="img"
    tabindex="0"
    aria-label="{game.parcel.name}. The ball is on {@face_name}, and the stamp on {@stamp_face_name}."
    class.holding={hand.hold is not none}
    on.pointerdown={hand.press(event)}
    on.pointermove={hand.move(event)}
    on.pointerup={hand.lift(event)}
    on.pointercancel={hand.cancel(event)}
  >
    if hand.grip is some(ball) and viewpoint.measured is some(page) {
      at = ball - page.stage.low
      <div class="grip" style.left="{at.x}px" style.top="{at.y}px">
        if game.round.strokes == 0 and game.number == 0 and hand.hold is none {
          <span>"Pull back, and let go"</span>
        }
      </div>
    }
  </div>
}
