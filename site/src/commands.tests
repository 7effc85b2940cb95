import test_tabs { css, wait }
import ./helpers { faces, let_ball_stop, open_game, play, set_sliders, sliders, strike, text_of }

with test_tabs

test "a parcel can be delivered with the keyboard alone" {
  tab = open_game()
  for _ in 0..7 { tab.press("shift+left") }
  tab.press("left")
  expect tab.value("Aim") == "359"
  tab.press("right")
  for _ in 0..6 { tab.press("shift+right") }
  for _ in 0..11 { tab.press("up") }
  tab.press("down")
  expect sliders(tab) == "90° at 35%"
  tab.press("space")
  let_ball_stop(tab)
  expect tab.is_visible("Hole in one!")
  tab.press("n")
  expect tab.is_visible("The Shoebox") and text_of(tab, "#putts") == "0"
}

test "holding Space down putts only once, and the arrows stop at the ends of the power" {
  tab = open_game()
  for _ in 0..26 { tab.press("down") }
  expect tab.value("Power") == "1"
  tab.key_down("space")
  let_ball_stop(tab)
  tab.key_repeat("space")
  expect text_of(tab, "#putts") == "1"
}

test "a hasty second Space neither skips a putt nor starts another" {
  tab = open_game()
  set_sliders(tab, 90, 20)
  tab.press("space")
  tab.press("space")
  wait(1s)
  expect text_of(tab, "#outcome") == ""
  tab.press("space")
  tab.press("space")
  expect text_of(tab, "#outcome") == "The ball stopped on Right." and text_of(tab, "#putts") == "1"
}

test "a control that has the focus keeps its own keys" {
  tab = open_game()
  tab.press_in("Power", "right")
  expect sliders(tab) == "105° at 26%"
  tab.press_in("Find the stamp", "space")
  expect text_of(tab, "#putts") == "0" and tab.is_visible("Find the ball")
}

test "finding the stamp turns the ball out of sight, and finding the ball brings it back" {
  tab = open_game()
  tab.click("Find the stamp")
  wait(2s)
  expect tab.count(css(".grip")) == 0
  tab.click("Find the ball")
  wait(2s)
  expect tab.count(css(".grip")) == 1
  for _ in 0..20 { tab.press("d") }
  expect tab.count(css(".grip")) == 0 and tab.is_visible("Find the ball")
}

test "a putt that a corner stops at once still brings the ball back into view" {
  tab = open_game()
  play(tab, 315, 100)
  tab.click("Find the stamp")
  wait(2s)
  expect tab.count(css(".grip")) == 0
  play(tab, 315, 100)
  wait(2s)
  expect text_of(tab, "#putts") == "2" and tab.count(css(".grip")) == 1
}

test "starting over, even while the ball rolls, brings back the tee and the first aim" {
  tab = open_game()
  play(tab, 90, 20)
  strike(tab, 180, 30)
  wait(500ms)
  tab.click("Start over")
  wait(5s)
  expect text_of(tab, "#putts") == "0" and faces(tab) == ""
  expect sliders(tab) == "90° at 20%"
  tab.click("Putt")
  let_ball_stop(tab)
  expect faces(tab) == "Top|Right"
}

test "the help lists the keys, and they do nothing while it's open" {
  tab = open_game()
  tab.click("How to play")
  expect tab.is_visible("Next parcel")
  tab.press("n")
  tab.press("escape")
  expect tab.count(css("dialog")) == 0 and tab.is_visible("The Small Box")
}

test "the help says that a ball which only grazes a corner rolls on" {
  tab = open_game()
  tab.click("How to play")
  expect tab.has_text(css("dialog"), "One that only grazes a corner rolls on.")
}

test "the help explains Take back, and gives its key" {
  tab = open_game()
  tab.click("How to play")
  expect tab.has_text(css("dialog"), "undoes your last putt at no cost")
  expect text_of(tab, ".keys dt, .keys dd").contains("Take back a putt|U")
}

test "the help explains registered post" {
  tab = open_game()
  tab.click("How to play")
  for words in ["three postmarks, in order", "P1, P2 and P3", "Find the postmark", "kept apart"] {
    expect tab.has_text(css("dialog"), words)
  }
}
