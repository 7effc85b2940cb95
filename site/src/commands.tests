import test_tabs { wait }
import ./helpers { let_ball_stop, open_game, set_sliders, sliders, text_of }

with test_tabs

test "a parcel can be delivered with the keyboard alone" {
  tab = open_game()
  for _ in 0..7 { tab.press("shift+left") }
  tab.press("left")
  expect tab.value("Aim") == "359"
  tab.press("right")
  for _ in 0..6 { tab.press("shift+right") }
  for _ in 0..11 { tab.press("up") }
  tab.press("down")
  expect sliders(tab) == "90° at 35%"
  tab.press("space")
  let_ball_stop(tab)
  expect tab.is_visible("Hole in one!")
  tab.press("n")
  expect tab.is_visible("The Shoebox") and text_of(tab, "#putts") == "0"
}

test "holding Space down putts only once, and the arrows stop at the ends of the power" {
  tab = open_game()
  for _ in 0..26 { tab.press("down") }
  expect tab.value("Power") == "1"
  tab.key_down("space")
  let_ball_stop(tab)
  tab.key_repeat("space")
  expect text_of(tab, "#putts") == "1"
}

test "a hasty second Space neither skips a putt nor starts another" {
  tab = open_game()
  set_sliders(tab, 90, 20)
  tab.press("space")
  tab.press("space")
  wait(1s)
  expect text_of(tab, "#outcome") == ""
  tab.press("space")
  tab.press("space")
  expect text_of(tab, "#outcome") == "The ball stopped on Right." and text_of(tab, "#putts") == "1"
}
