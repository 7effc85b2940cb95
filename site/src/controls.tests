// The − and + buttons, and the main button.
import test_tabs { wait }
import ./helpers {
  flip_switch, let_ball_stop, open_game, open_phone, play, play_quickly, set_sliders, sliders,
  strike, tap_on, text_of,
}

with test_tabs

const left = "Aim one degree left"
const right = "Aim one degree right"
const less = "One percent less power"
const more = "One percent more power"

test "on a phone, a near miss can be taken back and adjusted by one degree" {
  set_time_limit(120s)
  tab = open_phone(390, 800)
  flip_switch(tab)
  play_quickly(tab, 48, 95)
  expect text_of(tab, "#outcome") == "The ball ran into a corner, and stopped on Front."
  tab.tap("Take back")
  tab.tap(right)
  expect sliders(tab) == "49° at 95%"
  tab.tap("Putt")
  let_ball_stop(tab)
  expect tab.is_visible("Delivered") and text_of(tab, "#best") == "1"
  tab.tap("Start over")
  for _ in 0..3 { tab.tap(left) }
  tab.tap(more)
  expect sliders(tab) == "46° at 96%" and text_of(tab, "#putts") == "0"
}

test "both halves of a double click count, and neither putts" {
  tab = open_phone(390, 800)
  for (button, expected) in [
    (left, "103° at 25%"),
    (less, "103° at 23%"),
    (right, "105° at 23%"),
    (more, "105° at 25%"),
  ] {
    tab.double_click(button)
    expect sliders(tab) == expected and text_of(tab, "#putts") == "0"
    expect text_of(tab, ".stepper span") == expected.replace(" at ", "|")
  }
}

test "the aim wraps round, and the power stops at its ends" {
  tab = open_phone(390, 800)
  for (degrees, power, buttons, expected) in [
    (359, 100, [right, more], "0° at 100%"),
    (0, 1, [left, less], "359° at 1%"),
  ] {
    set_sliders(tab, degrees, power)
    for button in buttons { tab.tap(button) }
    expect sliders(tab) == expected
  }
}

// `tap` refuses a target that's disabled, so this goes by where the button is.
test "the buttons work just when the sliders do" {
  tab = open_phone(390, 800)
  strike(tab, 90, 10)
  for is_replay in [false, true] {
    if is_replay { tab.tap("Replay") }
    for button in [left, right, less, more] {
      tap_on(tab, tab.bounding_box(button))
      expect tab.is_disabled(button) and tab.is_disabled("Aim") and sliders(tab) == "90° at 10%"
    }

    let_ball_stop(tab)
  }

  tap_on(tab, tab.bounding_box(more))
  expect sliders(tab) == "90° at 11%" and text_of(tab, "#putts") == "1"
}

test "a double click neither putts twice nor skips, and a second skip doesn't putt" {
  tab = open_game()
  set_sliders(tab, 0, 100)
  tab.double_click("Putt")
  wait(1s)
  expect text_of(tab, "#outcome") == ""
  tab.double_click("Skip ahead")
  expect text_of(tab, "#outcome") == "The ball stopped on Bottom."
  expect text_of(tab, "#putts") == "1"
}

test "a double click on Next parcel doesn't putt on the new one" {
  tab = open_game()
  play(tab, 90, 40)
  tab.double_click("Next parcel")
  expect tab.is_visible("The Shoebox") and text_of(tab, "#putts") == "0"
}
