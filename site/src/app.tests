import test_tabs { css, open_blank_tab, role, wait }
import ./helpers {
  faces, let_ball_stop, open_game, open_registered, play, set_sliders, sliders, strike, text_of,
}

with test_tabs

test "the page opens on a brown paper parcel" {
  tab = open_game()
  (canvas, stage) = (tab.bounding_box(css("#picture")), tab.bounding_box(css("#stage")))
  paper = tab.color_at(css("#picture"), canvas.width / 2.0, stage.height / 2.0)
  expect paper.a == 255 and paper.r > paper.g > paper.b
  expect tab.color_at(css("#picture"), 5.0, 5.0).a == 0
}

// On the first parcel, the ball starts 1.05 from the top's right edge, and the right face is 1.5
// tall. Each point of power is worth 0.1.
test "each putt costs a stroke, and is played from where the last one stopped" {
  tab = open_game()
  play(tab, 90, 10)
  expect text_of(tab, "#outcome") == "The ball stopped on Top."
  play(tab, 90, 1)
  expect text_of(tab, "#outcome") == "The ball stopped on Right."

  // The aim is left pointing the way that the ball was going, which is down this face.
  expect tab.value("Aim") == "180"
  play(tab, 180, 20)
  expect text_of(tab, "#putts") == "3" and text_of(tab, "#par") == "2"
  expect tab.is_visible("Delivered") and tab.is_visible("3 putts, 1 over par.")
}

test "the result isn't given away while the ball is rolling" {
  tab = open_game()
  strike(tab, 90, 40)
  wait(1s)
  expect text_of(tab, "#outcome") == "" and not tab.is_visible("Delivered")
  expect tab.is_disabled("Aim") and tab.is_disabled("Power")
  let_ball_stop(tab)
  expect text_of(tab, "#outcome") == "The ball stopped on the stamp."
  expect tab.is_visible("Hole in one!") and not tab.is_visible(role(:button, "Putt"))
}

test "a ball that's too fast slides off the stamp" {
  tab = open_game()
  play(tab, 90, 58)
  expect text_of(tab, "#outcome") == "The ball slid off the stamp, and stopped on Bottom."
  expect not tab.is_visible("Delivered")
}

test "a putt at a corner stops there, however hard it is" {
  tab = open_game()

  // The far left corner is 0.65 to the left of the tee, and 0.65 ahead.
  play(tab, 315, 100)
  expect text_of(tab, "#outcome") == "The ball ran into a corner, and stopped on Top."
}

test "after a corner stops the ball, the aim is turned right round" {
  tab = open_game()
  play(tab, 315, 100)
  expect sliders(tab) == "135° at 100%"
  tab.click("Start over")
  expect sliders(tab) == "315° at 100%"
}

test "a ball that's touching a corner can't be putted into it, but can be putted away" {
  tab = open_game()
  play(tab, 315, 100)
  play(tab, 315, 100)
  expect text_of(tab, "#outcome") == "The ball ran into a corner, and stopped on Top."
  expect faces(tab) == "Top" and text_of(tab, "#putts") == "2"
  play(tab, 90, 20)
  expect faces(tab) == "Top|Right" and text_of(tab, "#putts") == "3"
}

test "a double click neither putts twice nor skips, and a second skip doesn't putt" {
  tab = open_game()
  set_sliders(tab, 0, 100)
  tab.double_click("Putt")
  wait(1s)
  expect text_of(tab, "#outcome") == ""
  tab.double_click("Skip ahead")
  expect text_of(tab, "#outcome") == "The ball stopped on Bottom."
  expect text_of(tab, "#putts") == "1"
}

test "sound stays off once it's turned off" {
  tab = open_game()
  expect tab.attribute("Sound", "aria-pressed") == "true"
  tab.click("Sound")
  tab.reload()
  expect tab.attribute("Sound", "aria-pressed") == "false"
}

test "a double click on Next parcel doesn't putt on the new one" {
  tab = open_game()
  play(tab, 90, 40)
  tab.double_click("Next parcel")
  expect tab.is_visible("The Shoebox") and text_of(tab, "#putts") == "0"
}

test "random clicks and keys never break the page" {
  set_time_limit(120s)
  tab = if each(false, true) { open_registered() } else { open_game() }
  tab.run_random_steps(60)
}
