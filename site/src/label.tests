import test_tabs { css, wait }
import ./helpers {
  flip_switch, let_ball_stop, open_game, open_registered, play_quickly, route_states, strike,
  text_of,
}

with test_tabs

test "the label gives a registered parcel's route, and says which postmarks are collected" {
  tab = open_game()
  expect tab.count(css("#route")) == 0
  flip_switch(tab)
  expect text_of(tab, "#route [aria-hidden]") == "P1|Right|P2|Front|P3|Left"
  play_quickly(tab, 90, 17)
  expect text_of(tab, "#route [aria-hidden]") == "✓|Right|P2|Front|P3|Left"
  expect tab.texts(css("#route .sr-only")) == [
    "Postmark 1, on Right: collected",
    "Postmark 2, on Front: next",
    "Postmark 3, on Left: later",
  ]
}

// The ball reaches the rings after about 0.6, 1.4 and 2.4 seconds.
test "each postmark is shown as the ball reaches it, in the putt and again in its replay" {
  set_time_limit(120s)
  tab = open_registered()
  strike(tab, 49, 95)
  for is_replay in [false, true] {
    if is_replay { tab.click("Replay") }
    expect route_states(tab) == "next later later"
    for (pause, states) in [
      (500ms, "next later later"),
      (500ms, "collected next later"),
      (1s, "collected collected next"),
      (1s, "collected collected collected"),
    ] {
      wait(pause)
      expect route_states(tab) == states and tab.is_visible("Skip ahead")
    }

    let_ball_stop(tab)
    expect tab.is_visible("Hole in one!") and text_of(tab, "#putts, #best") == "1|1"
  }
}

test "a ball on the stamp too soon is told the next postmark, and the round goes on" {
  set_time_limit(120s)
  tab = open_registered()
  for (degrees, power) in [(90, 35), (0, 5)] {
    play_quickly(tab, degrees, power)
    expect text_of(tab, "#outcome") == "It's on the stamp, but postmark 2, on Front, is next."
    expect route_states(tab) == "collected next later"
    expect text_of(tab, "#best") == "–" and not tab.is_visible("Delivered")
  }

  play_quickly(tab, 40, 55)
  expect text_of(tab, "#outcome") == "The ball stopped on Left."
  expect route_states(tab) == "collected collected collected"

  // A replay takes back only its own putt's ink.
  tab.click("Replay")
  expect route_states(tab) == "collected next later"
  let_ball_stop(tab)
  play_quickly(tab, 0, 60)
  expect text_of(tab, "#outcome") == "The ball stopped on the stamp."
  expect tab.is_visible("4 putts, right on par.") and text_of(tab, "#best") == "4"
}

test "postmarks are kept after a corner, and cleared by Start over" {
  tab = open_registered()
  play_quickly(tab, 48, 95)
  expect text_of(tab, "#outcome") == "The ball ran into a corner, and stopped on Front."
  expect route_states(tab) == "collected collected next"
  tab.click("Start over")
  expect route_states(tab) == "next later later"
  play_quickly(tab, 47, 95)
  expect route_states(tab) == "next later later"
}

test "while it rolls, a putt that will collect a postmark reads just like one that won't" {
  tab = open_registered()
  var screens = List<Text>()
  for power in [16, 17] {
    strike(tab, 90, power)
    wait(1200ms)
    screens.push(tab.screen().replace("{power}", "…"))
    let_ball_stop(tab)
    expect route_states(tab).starts_with("collected") == (power == 17)
    tab.click("Start over")
  }

  expect screens[0] == screens[1]
}
