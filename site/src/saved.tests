// The settings that the browser keeps. Best scores are in bests.tests.
import test_tabs
import ./helpers { figures, flip_switch, go_to, is_registered, open_game, text_of }

with test_tabs

test "Registered post is off at first, and the browser keeps it either way" {
  tab = open_game()
  expect not is_registered(tab) and figures(tab) == "Ordinary post|0|2|–"
  flip_switch(tab)
  tab.reload()
  expect is_registered(tab) and figures(tab) == "Registered post|0|4|–"
  go_to(tab, "The Books")
  expect is_registered(tab) and figures(tab) == "Registered post|0|5|–"
  flip_switch(tab)
  tab.reload()
  expect not is_registered(tab) and figures(tab) == "Ordinary post|0|3|–"
}

test "sound stays off once it's turned off" {
  tab = open_game()
  expect tab.attribute("Sound", "aria-pressed") == "true"
  tab.click("Sound")
  tab.reload()
  expect tab.attribute("Sound", "aria-pressed") == "false"
}

test "saved text that makes no sense is ignored" {
  tab = open_game(stored: [("scores", `{"best":{"The Small Box":-4}}`), ("parcel", `"The Piano"`)])
  expect tab.is_visible("The Small Box") and text_of(tab, "#best") == "–"
}
