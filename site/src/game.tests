// Playing a round.
import test_tabs { role, wait }
import ./helpers {
  faces, flip_switch, let_ball_stop, open_game, parcel_name, play, play_quickly, shows_hint,
  sliders, strike, text_of,
}

with test_tabs

test "the first hole goes as README.md shows it" {
  tab = open_game()
  play(tab, 90, 35)
  expect parcel_name(tab) == "The Small Box" and faces(tab) == "Top|Right|Bottom"
  expect tab.is_visible("Hole in one!")
}

// On the first parcel, the ball starts 1.05 from the top's right edge, and the right face is 1.5
// tall. Each point of power is worth 0.1.
test "each putt costs a stroke, and is played from where the last one stopped" {
  tab = open_game()
  play(tab, 90, 10)
  expect text_of(tab, "#outcome") == "The ball stopped on Top."
  play(tab, 90, 1)
  expect text_of(tab, "#outcome") == "The ball stopped on Right."

  // The aim is left pointing the way that the ball was going, which is down this face.
  expect tab.value("Aim") == "180"
  play(tab, 180, 20)
  expect text_of(tab, "#putts") == "3" and text_of(tab, "#par") == "2"
  expect tab.is_visible("Delivered") and tab.is_visible("3 putts, 1 over par.")
}

test "the result isn't given away while the ball is rolling" {
  tab = open_game()
  strike(tab, 90, 40)
  wait(1s)
  expect text_of(tab, "#outcome") == "" and not tab.is_visible("Delivered")
  expect tab.is_disabled("Aim") and tab.is_disabled("Power")
  let_ball_stop(tab)
  expect text_of(tab, "#outcome") == "The ball stopped on the stamp."
  expect tab.is_visible("Hole in one!") and not tab.is_visible(role(:button, "Putt"))
}

test "a ball that's too fast slides off the stamp" {
  tab = open_game()
  play(tab, 90, 58)
  expect text_of(tab, "#outcome") == "The ball slid off the stamp, and stopped on Bottom."
  expect not tab.is_visible("Delivered")
}

test "a putt at a corner stops there, however hard it is" {
  tab = open_game()

  // The far left corner is 0.65 to the left of the tee, and 0.65 ahead.
  play(tab, 315, 100)
  expect text_of(tab, "#outcome") == "The ball ran into a corner, and stopped on Top."
}

test "after a corner stops the ball, the aim is turned right round" {
  tab = open_game()
  play(tab, 315, 100)
  expect sliders(tab) == "135° at 100%"
  tab.click("Start over")
  expect sliders(tab) == "315° at 100%"
}

test "a ball that's touching a corner can't be putted into it, but can be putted away" {
  tab = open_game()
  play(tab, 315, 100)
  play(tab, 315, 100)
  expect text_of(tab, "#outcome") == "The ball ran into a corner, and stopped on Top."
  expect faces(tab) == "Top" and text_of(tab, "#putts") == "2"
  play(tab, 90, 20)
  expect faces(tab) == "Top|Right" and text_of(tab, "#putts") == "3"
}

test "a replay shows the putt again, and changes neither the score nor the aim" {
  tab = open_game()
  play(tab, 90, 20)
  tab.type("Aim", "200")
  tab.click("Replay")
  expect faces(tab) == "" and tab.is_visible("Skip ahead")
  let_ball_stop(tab)
  expect faces(tab) == "Top|Right" and text_of(tab, "#putts") == "1"
  expect tab.value("Aim") == "200"
}

test "starting over, even while the ball rolls, brings back the tee and the first aim" {
  tab = open_game()
  play(tab, 90, 20)
  strike(tab, 180, 30)
  wait(500ms)
  tab.click("Start over")
  wait(5s)
  expect text_of(tab, "#putts") == "0" and faces(tab) == ""
  expect sliders(tab) == "90° at 20%"
  tab.click("Putt")
  let_ball_stop(tab)
  expect faces(tab) == "Top|Right"
}

test "the next parcel starts afresh, with the first aim forgotten and no hint" {
  tab = open_game()
  play(tab, 90, 16)
  tab.press("n")
  expect parcel_name(tab) == "The Shoebox" and sliders(tab) == "105° at 25%" and not shows_hint(tab)
  tab.press("up")
  expect sliders(tab) == "105° at 26%"
  tab.press("r")
  expect sliders(tab) == "105° at 25%"
}

test "changing the switch starts the parcel afresh, with the first aim forgotten" {
  tab = open_game()
  play_quickly(tab, 90, 20)
  tab.click("Find the stamp")
  flip_switch(tab)
  expect text_of(tab, "#putts") == "0" and faces(tab) == ""
  expect sliders(tab) == "105° at 25%"
  expect not tab.is_visible("Find the ball")
}
