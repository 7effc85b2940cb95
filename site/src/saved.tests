// The settings that the browser keeps. Best scores are in bests.tests.
import test_tabs
import ./helpers { figures, flip_switch, go_to, is_registered, open_game, parcel_name, text_of }

with test_tabs

test "Registered post is off at first, and the browser keeps it either way" {
  tab = open_game()
  expect not is_registered(tab) and figures(tab) == "Ordinary post|0|2|–"
  flip_switch(tab)
  tab.reload()
  expect is_registered(tab) and figures(tab) == "Registered post|0|4|–"
  go_to(tab, "The Books")
  expect is_registered(tab) and figures(tab) == "Registered post|0|5|–"
  flip_switch(tab)
  tab.reload()
  expect not is_registered(tab) and figures(tab) == "Ordinary post|0|3|–"
}

test "sound stays off once it's turned off" {
  tab = open_game()
  expect tab.attribute("Sound", "aria-pressed") == "true"
  tab.click("Sound")
  tab.reload()
  expect tab.attribute("Sound", "aria-pressed") == "false"
}

test "saved text that makes no sense is ignored" {
  tab = open_game(stored: [("scores", `{"best":{"The Small Box":-4}}`), ("parcel", `"The Piano"`)])
  expect tab.is_visible("The Small Box") and text_of(tab, "#best") == "–"
}

test "the page opens with all that an earlier visit saved" {
  tab = open_game(stored: [
    ("registered", "true"),
    ("parcel", `"The Hatbox"`),
    ("sound", "false"),
    ("scores", `{"best":{"The Hatbox":2}}`),
    ("registered_scores", `{"best":{"The Hatbox":7}}`),
  ])

  expect parcel_name(tab) == "The Hatbox" and figures(tab) == "Registered post|0|5|7"
  expect is_registered(tab) and tab.attribute("Sound", "aria-pressed") == "false"
  tab.click("All parcels")
  expect text_of(tab, "#tally") == "1 of 9 delivered, in 7 putts, 2 over par."
  tab.click("Close")
  flip_switch(tab)
  expect figures(tab) == "Ordinary post|0|3|2" and tab.stored(:local, "registered") == "false"
}

// Otherwise one tab would undo what another had chosen.
test "opening a parcel saves only that, and so does changing the switch" {
  tab = open_game()
  key = each("parcel", "registered")
  if key == "parcel" { tab.press("n") } else { flip_switch(tab) }
  expect ["parcel", "registered"].filter(it => tab.stored(:local, it) is not none) == [key]
}
