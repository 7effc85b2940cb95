import test_tabs { BrowserTab, css, role, wait }
import ./helpers {
  choose_from_shelf, faces, flip_switch, is_registered, let_ball_stop, open_game, open_registered,
  parcel_name, play, play_quickly, post_switch, route_states, set_sliders, sliders, tap_on, text_of,
}

with test_tabs

test "a parcel can be delivered with the keyboard alone" {
  tab = open_game()
  for _ in 0..7 { tab.press("shift+left") }
  tab.press("left")
  expect tab.value("Aim") == "359"
  tab.press("right")
  for _ in 0..6 { tab.press("shift+right") }
  for _ in 0..11 { tab.press("up") }
  tab.press("down")
  expect sliders(tab) == "90° at 35%"
  tab.press("space")
  let_ball_stop(tab)
  expect tab.is_visible("Hole in one!")
  tab.press("n")
  expect tab.is_visible("The Shoebox") and text_of(tab, "#putts") == "0"
}

test "holding Space down putts only once, and the arrows stop at the ends of the power" {
  tab = open_game()
  for _ in 0..26 { tab.press("down") }
  expect tab.value("Power") == "1"
  tab.key_down("space")
  let_ball_stop(tab)
  tab.key_repeat("space")
  expect text_of(tab, "#putts") == "1"
}

test "a hasty second Space neither skips a putt nor starts another" {
  tab = open_game()
  set_sliders(tab, 90, 20)
  tab.press("space")
  tab.press("space")
  wait(1s)
  expect text_of(tab, "#outcome") == ""
  tab.press("space")
  tab.press("space")
  expect text_of(tab, "#outcome") == "The ball stopped on Right." and text_of(tab, "#putts") == "1"
}

fn tab_to(tab: BrowserTab, target: Str) {
  for _ in 0..40 {
    tab.press("tab")
    if tab.is_focused(target) { return }
  }

  panic("Tab never reached {target}")
}

test "after a click on Take back, Space putts with the adjusted aim" {
  set_time_limit(120s)
  tab = open_registered()
  for (degrees, power) in [(90, 17), (270, 22), (270, 17)] { play_quickly(tab, degrees, power) }
  tab.click("Take back")
  tab.press("up")
  tab.press("space")
  let_ball_stop(tab)
  expect text_of(tab, "#putts") == "3" and faces(tab) == "Front|LeftP3"
  expect route_states(tab) == "collected collected collected"
  tab.press("u")
  expect sliders(tab) == "270° at 18%"
}

test "after a click on Start over, Space putts with the adjusted aim" {
  tab = open_game()
  play_quickly(tab, 90, 16)
  tab.click("Start over")
  tab.press("up")
  tab.press("space")
  let_ball_stop(tab)
  expect text_of(tab, "#putts") == "1" and faces(tab) == "Top|Right"
  tab.press("u")
  expect sliders(tab) == "90° at 17%"
}

test "after a click on the switch, or on a parcel in the list, Space putts" {
  tab = open_game()
  flip_switch(tab)
  tab.press("space")
  expect is_registered(tab) and text_of(tab, "#putts") == "1"
  choose_from_shelf(tab, "The Shoebox")
  tab.press("space")
  expect tab.count(css("dialog")) == 0
  expect parcel_name(tab) == "The Shoebox" and text_of(tab, "#putts") == "1"
}

test "a button that was clicked still takes Enter, and leaves the arrows and Space to the game" {
  tab = open_game()
  tab.click("Aim one degree right")
  tab.press("enter")
  tab.press("right")
  expect sliders(tab) == "108° at 25%" and text_of(tab, "#putts") == "0"
  tab.press("space")
  expect text_of(tab, "#putts") == "1"
  tab.press("u")
  expect sliders(tab) == "108° at 25%"
}

test "a button or the switch that's reached with Tab takes Space" {
  tab = open_game()
  play_quickly(tab, 90, 16)
  tab_to(tab, "Take back")
  tab.press("space")
  expect text_of(tab, "#putts") == "0" and tab.is_visible(role(:button, "Putt"))
  tab_to(tab, post_switch)
  tab.press("space")
  expect is_registered(tab) and text_of(tab, "#putts") == "0"
}

// What Space would change if it went to a control.
fn settings(tab: BrowserTab) -> (Bool, Text?, Int) {
  (is_registered(tab), tab.attribute("Sound", "aria-pressed"), tab.count(css("dialog")))
}

fn expect_space_to_putt(tab: BrowserTab) {
  (before, putts) = (settings(tab), text_of(tab, "#putts").to_int() else panic("Putts is a number"))
  tab.press("space")
  expect text_of(tab, "#putts") == "{putts + 1}" and settings(tab) == before
  let_ball_stop(tab)
}

// The controls are found on the page, so one that's added later is tried too. A label's middle is
// on its words.
test "whichever control was last used by mouse or finger, Space putts and does nothing else" {
  set_time_limit(120s)
  is_finger = each(false, true)
  tab = open_game()
  controls = css("button, label, [role=switch]")
  tab.set_frame_rate(2)
  play(tab, 90, 1)
  for i in 0..tab.count(controls) {
    // With two putts played, Take back is still enabled after it's been used.
    while text_of(tab, "#putts") is "0" | "1" { play(tab, 90, 1) }
    box = tab.bounding_boxes(controls)[i]
    if is_finger {
      tap_on(tab, box)
    } else {
      tab.point_at(css("main"), box.x + box.width / 2.0, box.y + box.height / 2.0)
      tab.pointer_down()
      tab.pointer_up()
    }

    if tab.count(css("dialog")) == 1 { tab.press("escape") }
    let_ball_stop(tab)
    expect_space_to_putt(tab)
  }
}

type Way = mouse | keys

// The focus goes back to the button that opened it. Close is the dialog's first control.
test "after a dialog, Space putts unless it was both opened and closed by keyboard" {
  opener = role(:button, each("How to play", "All parcels"))
  (opened_by, closed_by) = (each(Way.mouse, Way.keys), each(Way.mouse, Way.keys))
  tab = open_game()
  tab.set_frame_rate(2)
  tab_to(tab, opener)
  if opened_by == :mouse { tab.click(opener) } else { tab.press("space") }
  if closed_by == :mouse {
    tab.click("Close")
  } else {
    tab_to(tab, "Close")
    tab.press("space")
  }

  expect tab.count(css("dialog")) == 0 and text_of(tab, "#putts") == "0"
  if (opened_by, closed_by) != (:keys, :keys) { return expect_space_to_putt(tab) }
  tab.press("space")
  expect tab.count(css("dialog")) == 1 and text_of(tab, "#putts") == "0"
}

test "a button that was clicked takes Space again once Tab has come back to it" {
  tab = open_game()
  tab.click("Sound")
  tab_to(tab, "Sound")
  tab.press("space")
  expect tab.attribute("Sound", "aria-pressed") == "true" and text_of(tab, "#putts") == "0"
}

// A finger that drags leaves the focus where it was, and Shift may still be down from aiming.
test "Space doesn't repeat a tapped button after a drag, with Shift, or when it's held" {
  tab = open_game()
  tab.tap("Sound")
  tab.finger_down(css("#stage"), 20.0, 20.0)
  tab.finger_move(css("#stage"), 60.0, 20.0)
  tab.finger_up()
  if each(false, true) { tab.press("shift+space") }
  tab.key_down("space")
  tab.key_repeat("space")
  tab.key_up("space")
  expect tab.attribute("Sound", "aria-pressed") == "false" and text_of(tab, "#putts") == "1"
}

test "after a click on Replay or another button, Space skips ahead" {
  tab = open_game()
  play_quickly(tab, 0, 100)
  tab.click("Replay")
  if each(false, true) { tab.click("Sound") }
  wait(600ms)
  expect text_of(tab, "#outcome") == ""
  tab.press("space")
  expect text_of(tab, "#outcome") == "The ball stopped on Bottom." and text_of(tab, "#putts") == "1"
}

test "the Putt button keeps Space after a click, and so goes on to the next parcel" {
  tab = open_game()
  play_quickly(tab, 90, 35)
  tab.press("space")
  expect parcel_name(tab) == "The Shoebox" and text_of(tab, "#putts") == "0"
}

test "a slider that's clicked after a dialog keeps the focus when Space is pressed" {
  tab = open_game()
  for target in ["How to play", "Close", "Power"] { tab.click(target) }
  tab.press("shift+space")
  expect tab.is_focused("Power")
}

test "a control that has the focus keeps its own keys" {
  tab = open_game()
  tab.press_in("Power", "right")
  expect sliders(tab) == "105° at 26%"
  tab.press_in("Find the stamp", "space")
  expect text_of(tab, "#putts") == "0" and tab.is_visible("Find the ball")
}

test "the switch keeps Space while it has the focus, and leaves the arrows to the aim" {
  tab = open_game()
  tab.press_in(post_switch, "space")
  tab.press("right")
  expect is_registered(tab) and text_of(tab, "#putts") == "0" and tab.value("Aim") == "106"
}

test "a list that fits on the mat leaves the arrows to the aim" {
  tab = open_game()
  play(tab, 90, 20)
  tab.click(css("ol"))
  tab.press("right")
  expect tab.value("Aim") == "181"
}
