// What the buttons and the keys can ask for.
import browser
import widgets/shortcuts { Command }
import ./focus
import ./game
import ./hand
import ./rules/geometry { point }
import ./rules/parcels { Post, parcels }
import ./viewpoint

pub type Request =
  | putt_or_skip
  | swing(degrees: Int)
  | add_power(Int)
  | push(right: F64, down: F64)
  | find
  | replay
  | take_back
  | start_over
  | next_parcel
  | open(Size)
  | send_by(Post)
  | call_off

// How many pixels of dragging one press of a key is worth.
const nudge = 30.0

pub const keys: List<Command<Request>> = [
  Command { id: :putt_or_skip, label: "Putt, or skip ahead", keys: "space" },
  Command { id: :call_off, label: "Call off a pull", keys: "escape" },
  Command { id: :swing(-1), label: "Aim left", keys: "left" },
  Command { id: :swing(1), label: "Aim right", keys: "right" },
  Command { id: :swing(-15), label: "Aim far left", keys: "shift+left" },
  Command { id: :swing(15), label: "Aim far right", keys: "shift+right" },
  Command { id: :add_power(1), label: "More power", keys: "up" },
  Command { id: :add_power(-1), label: "Less power", keys: "down" },
  Command { id: :push(-nudge, 0.0), label: "Turn it left", keys: "a" },
  Command { id: :push(nudge, 0.0), label: "Turn it right", keys: "d" },
  Command { id: :push(0.0, -nudge), label: "Turn it up", keys: "w" },
  Command { id: :push(0.0, nudge), label: "Turn it down", keys: "s" },
  Command { id: :find, label: "Find the postmark, stamp or ball", keys: "f" },
  Command { id: :take_back, label: "Take back a putt", keys: "u" },
  Command { id: :start_over, label: "Start over", keys: "r" },
  Command { id: :next_parcel, label: "Next parcel", keys: "n" },
]

var listener = shortcuts.Listener()

pub fn run(request: Request) {
  // Otherwise a pull could outlive its ball, and putt another when it's let go.
  if hand.hold is not none { return hand.call_off() }

  match request {
    :putt_or_skip => if game.phase == :aiming { game.putt() } else { game.skip() }
    :swing(degrees) => game.set_aim(game.aim.swung(degrees))
    :add_power(amount) => game.set_aim(game.aim.strengthened(amount))
    :push(right, down) => viewpoint.push(point(right, down))
    :find => viewpoint.find_other()
    :replay => game.replay()
    :take_back => if game.can_take_back {
      game.take_back()
      viewpoint.show_ball()
    }
    :start_over => {
      game.start_over()
      viewpoint.reset()
    }
    :next_parcel => open((game.number + 1) % parcels.size)
    :open(number) => open(number)
    :send_by(post) => {
      game.send_by(post)
      viewpoint.reset()
    }
    :call_off => {}
  }
}

fn open(number: Size) {
  game.open(number)
  viewpoint.reset()
}

pub fn press_key(event: KeyEvent) {
  focus.prepare_for(event)
  if belongs_to_control(event) { return }
  request = @listener.press(event, keys) else return
  if not event.repeat or request is :swing(_) | :add_power(_) | :push(_, _) { run(request) }
}

// A button or a switch that has the focus keeps Space, a slider keeps the arrows, and a list that
// doesn't fit keeps the two that scroll it.
fn belongs_to_control(event: KeyEvent) -> Bool {
  control = document.active_element else return false
  match control.tag_name {
    "BUTTON" => event.key == " "
    "INPUT" if control.matches("[role=switch]") => event.key == " "
    "INPUT" => event.key.starts_with("Arrow")
    "OL" => event.key is "ArrowLeft" | "ArrowRight" and control.scroll_width > control.client_width
    else => false
  }
}
