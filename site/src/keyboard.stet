// The game's keys, and whether a key goes to the game or to the control that has the focus. An open
// dialog keeps every key, so those never get here.
import browser
import widgets/shortcuts { Command }
import ./commands { Request }

// How many pixels of dragging one press of a key is worth.
const nudge = 30.0

pub const keys: List<Command<Request>> = [
  Command { id: :putt_or_skip, label: "Putt, or skip ahead", keys: "space" },
  Command { id: :call_off, label: "Call off a pull", keys: "escape" },
  Command { id: :swing(-1), label: "Aim left", keys: "left" },
  Command { id: :swing(1), label: "Aim right", keys: "right" },
  Command { id: :swing(-15), label: "Aim far left", keys: "shift+left" },
  Command { id: :swing(15), label: "Aim far right", keys: "shift+right" },
  Command { id: :add_power(1), label: "More power", keys: "up" },
  Command { id: :add_power(-1), label: "Less power", keys: "down" },
  Command { id: :push(-nudge, 0.0), label: "Turn it left", keys: "a" },
  Command { id: :push(nudge, 0.0), label: "Turn it right", keys: "d" },
  Command { id: :push(0.0, -nudge), label: "Turn it up", keys: "w" },
  Command { id: :push(0.0, nudge), label: "Turn it down", keys: "s" },
  Command { id: :find, label: "Find the postmark, stamp or ball", keys: "f" },
  Command { id: :take_back, label: "Take back a putt", keys: "u" },
  Command { id: :start_over, label: "Start over", keys: "r" },
  Command { id: :next_parcel, label: "Next parcel", keys: "n" },
]

// Space would press any of these.
const pressable = "button, [role=switch]"

var listener = shortcuts.Listener()

// The dialog, button or label that a mouse or a finger last pressed, until Tab is used.
var clicked: Element? = none

pub fn press(event: KeyEvent) {
  // With these held, Tab goes to another tab or window, and leaves the focus where it is.
  if event.key == "Tab" and not (event.ctrl or event.alt or event.meta) { @clicked = none }
  if document.active_element is some(control) {
    if keeps_key(control, event.key) { return }

    // This Space is the game's, but the browser would press the control too if it kept the focus.
    if event.key == " " and control.matches(pressable) { control.blur() }
  }

  request = @listener.press(event, keys) else return
  if not event.repeat or request is :swing(_) | :add_power(_) | :push(_, _) {
    commands.run(request)
  }
}

// The whole rule of which keys the control with the focus keeps from the game.
fn keeps_key(control: Element, key: Str) -> Bool {
  // Putt always keeps Space, which is how that goes on to the next parcel.
  if control.matches("#putt-button") { return key == " " }

  // Another button, or the switch, keeps Space only if it was reached by keyboard.
  if control.matches(pressable) { return key == " " and not was_clicked(control) }

  // A slider keeps the arrows, and a list that doesn't fit keeps the two that scroll it.
  match control.tag_name {
    "INPUT" => key.starts_with("Arrow")
    "OL" => key is "ArrowLeft" | "ArrowRight" and control.scroll_width > control.client_width
    else => false
  }
}

// A dialog hands the focus back to the button that opened it, so a click in one counts too.
fn was_clicked(control: Element) -> Bool {
  @clicked is some(pressed) and (pressed.contains(control) or pressed.tag_name == "DIALOG")
}

// A tap sends a mousedown too, just as it moves the focus. A finger that drags does neither.
pub fn watch_clicks() {
  document.on_mousedown(event => note_click(event), capture: true)
}

fn note_click(event: MouseEvent) {
  target = event.target?.as<Element>() else return
  @clicked = target.closest("dialog") else target.closest("button, label") else return
}
