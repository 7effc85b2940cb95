// A click leaves the focus on a button or the switch, where Space would press it again.
import browser

// Putt keeps Space, which is how that goes on to the next parcel.
const gives_up_space = "button:not(#putt-button), [role=switch]"

// The dialog, button or label that a mouse or a finger last pressed, until Tab is used.
var clicked: Element? = none

// A tap sends a mousedown too, just as it moves the focus. A finger that drags does neither.
pub fn watch_clicks() {
  document.on_mousedown(event => note_click(event), capture: true)
}

fn note_click(event: MouseEvent) {
  target = event.target?.as<Element>() else return
  @clicked = target.closest("dialog") else target.closest("button, label") else return
}

// Takes the focus off a control that was clicked, before Space can press it.
pub fn prepare_for(event: KeyEvent) {
  // With these held, Tab goes to another tab or window, and leaves the focus where it is.
  if event.key == "Tab" and not (event.ctrl or event.alt or event.meta) { @clicked = none }
  (some(pressed), some(control)) = (@clicked, document.active_element) else return

  // A dialog hands the focus back to the button that opened it.
  was_clicked = pressed.contains(control) or pressed.tag_name == "DIALOG"
  if event.key == " " and was_clicked and control.matches(gives_up_space) { control.blur() }
}
