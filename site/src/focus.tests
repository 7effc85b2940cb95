// Whether Space goes to the game, or to the control that has the focus.
import test_tabs { BrowserTab, css, role }
import ./helpers {
  flip_switch, let_ball_stop, open_game, open_registered, play_quickly, route_states, sliders,
  text_of,
}

with test_tabs

fn switch() -> Text { role(:switch, "Registered post") }

fn tab_to(tab: BrowserTab, target: Str) {
  for _ in 0..40 {
    tab.press("tab")
    if tab.is_focused(target) { return }
  }

  panic("Tab never reached {target}")
}

test "after a click on Take back, Space putts with the adjusted aim" {
  set_time_limit(120s)
  tab = open_registered()
  for (degrees, power) in [(90, 17), (270, 22), (270, 17)] { play_quickly(tab, degrees, power) }
  tab.click("Take back")
  tab.press("up")
  tab.press("space")
  let_ball_stop(tab)
  expect text_of(tab, "#putts") == "3" and text_of(tab, "#faces li") == "Front|LeftP3"
  expect route_states(tab) == "collected collected collected"
  tab.press("u")
  expect sliders(tab) == "270° at 18%"
}

test "after a click on Start over, Space putts with the adjusted aim" {
  tab = open_game()
  play_quickly(tab, 90, 16)
  tab.click("Start over")
  tab.press("up")
  tab.press("space")
  let_ball_stop(tab)
  expect text_of(tab, "#putts") == "1" and text_of(tab, "#faces li") == "Top|Right"
  tab.press("u")
  expect sliders(tab) == "90° at 17%"
}

test "after a click on the switch, or on a parcel in the list, Space putts" {
  tab = open_game()
  flip_switch(tab)
  tab.press("space")
  expect tab.is_checked(switch()) and text_of(tab, "#putts") == "1"
  tab.click("All parcels")
  tab.click(css("button", showing: "The Shoebox"))
  tab.press("space")
  expect tab.count(css("dialog")) == 0
  expect text_of(tab, ".label h2") == "The Shoebox" and text_of(tab, "#putts") == "1"
}

test "a button or the switch that's reached with Tab takes Space" {
  tab = open_game()
  play_quickly(tab, 90, 16)
  tab_to(tab, "Take back")
  tab.press("space")
  expect text_of(tab, "#putts") == "0" and tab.is_visible(role(:button, "Putt"))
  tab_to(tab, switch())
  tab.press("space")
  expect tab.is_checked(switch()) and text_of(tab, "#putts") == "0"
}
