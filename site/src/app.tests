import test_tabs { css, open_blank_tab, role, wait }
import ./helpers {
  faces, flip_switch, go_to, is_on_screen, let_ball_stop, open_game, open_phone, open_registered,
  play, play_quickly, post_switch, set_sliders, sliders, strike, text_of,
}

with test_tabs

test "the page opens on a brown paper parcel" {
  tab = open_game()
  (canvas, stage) = (tab.bounding_box(css("#picture")), tab.bounding_box(css("#stage")))
  paper = tab.color_at(css("#picture"), canvas.width / 2.0, stage.height / 2.0)
  expect paper.a == 255 and paper.r > paper.g > paper.b
  expect tab.color_at(css("#picture"), 5.0, 5.0).a == 0
}

// On the first parcel, the ball starts 1.05 from the top's right edge, and the right face is 1.5
// tall. Each point of power is worth 0.1.
test "each putt costs a stroke, and is played from where the last one stopped" {
  tab = open_game()
  play(tab, 90, 10)
  expect text_of(tab, "#outcome") == "The ball stopped on Top."
  play(tab, 90, 1)
  expect text_of(tab, "#outcome") == "The ball stopped on Right."

  // The aim is left pointing the way that the ball was going, which is down this face.
  expect tab.value("Aim") == "180"
  play(tab, 180, 20)
  expect text_of(tab, "#putts") == "3" and text_of(tab, "#par") == "2"
  expect tab.is_visible("Delivered") and tab.is_visible("3 putts, 1 over par.")
}

test "the result isn't given away while the ball is rolling" {
  tab = open_game()
  strike(tab, 90, 40)
  wait(1s)
  expect text_of(tab, "#outcome") == "" and not tab.is_visible("Delivered")
  expect tab.is_disabled("Aim") and tab.is_disabled("Power")
  let_ball_stop(tab)
  expect text_of(tab, "#outcome") == "The ball stopped on the stamp."
  expect tab.is_visible("Hole in one!") and not tab.is_visible(role(:button, "Putt"))
}

test "a ball that's too fast slides off the stamp" {
  tab = open_game()
  play(tab, 90, 58)
  expect text_of(tab, "#outcome") == "The ball slid off the stamp, and stopped on Bottom."
  expect not tab.is_visible("Delivered")
}

test "a putt at a corner stops there, however hard it is" {
  tab = open_game()

  // The far left corner is 0.65 to the left of the tee, and 0.65 ahead.
  play(tab, 315, 100)
  expect text_of(tab, "#outcome") == "The ball ran into a corner, and stopped on Top."
}

test "after a corner stops the ball, the aim is turned right round" {
  tab = open_game()
  play(tab, 315, 100)
  expect sliders(tab) == "135° at 100%"
  tab.click("Start over")
  expect sliders(tab) == "315° at 100%"
}

test "a ball that's touching a corner can't be putted into it, but can be putted away" {
  tab = open_game()
  play(tab, 315, 100)
  play(tab, 315, 100)
  expect text_of(tab, "#outcome") == "The ball ran into a corner, and stopped on Top."
  expect faces(tab) == "Top" and text_of(tab, "#putts") == "2"
  play(tab, 90, 20)
  expect faces(tab) == "Top|Right" and text_of(tab, "#putts") == "3"
}

test "a double click neither putts twice nor skips, and a second skip doesn't putt" {
  tab = open_game()
  set_sliders(tab, 0, 100)
  tab.double_click("Putt")
  wait(1s)
  expect text_of(tab, "#outcome") == ""
  tab.double_click("Skip ahead")
  expect text_of(tab, "#outcome") == "The ball stopped on Bottom."
  expect text_of(tab, "#putts") == "1"
}

test "sound stays off once it's turned off" {
  tab = open_game()
  expect tab.attribute("Sound", "aria-pressed") == "true"
  tab.click("Sound")
  tab.reload()
  expect tab.attribute("Sound", "aria-pressed") == "false"
}

test "the whole game fits on a phone's screen" {
  tab = open_game()
  tab.resize(390, 760)
  play(tab, 90, 100)
  controls = tab.bounding_box(css(".controls"))
  expect controls.y + controls.height <= 760.0 and not tab.overflows_horizontally(css("html"))
}

test "on a phone that's on its side, the strip, the ball and Putt are all on the screen" {
  tab = open_game()
  tab.resize(800, 380)
  play(tab, 60, 85)
  wait(3s)
  for target in [css("#strip"), css(".grip"), role(:button, "Putt")] {
    expect is_on_screen(tab.bounding_box(target), 800, 380)
  }
}

// These go from the smallest phone on its side to a desktop, by way of where the layout changes.
const wide_windows = [
  (568, 320), (667, 320), (703, 375), (800, 380), (932, 430), (704, 607), (704, 608), (1280, 570),
]

// The Paperweight has the longest note, and the Picture Frame the longest name.
test "in any wide window, the parcel, the controls and the strip have room, and are all in view" {
  set_time_limit(120s)
  (parcel, degrees, power) = each(("The Paperweight", 180, 50), ("The Picture Frame", 328, 60))
  tab = open_game()
  go_to(tab, parcel)
  play(tab, degrees, power)
  for (width, height) in wide_windows {
    tab.resize(width, height)
    parts = tab.bounding_boxes(css(".label, #stage, .mat, .controls"))
    for i, part in parts {
      expect is_on_screen(part, width, height) and not parts[..i].any(it => it.overlaps(part))
    }

    (stage, strip) = (tab.bounding_box(css("#stage")), tab.bounding_box(css("#strip")))
    expect stage.width >= 160.0 and stage.height >= F64(height) * 0.35 and strip.height >= 70.0
    for part in ["html", ".label", ".controls"] { expect not tab.overflows_horizontally(css(part)) }
  }
}

test "on a phone, a registered hole in one has all that it needs on the screen" {
  (width, height) = each((390, 800), (800, 380))
  tab = open_registered()
  tab.resize(width, height)
  play_quickly(tab, 49, 95)
  wait(3s)
  expect tab.is_visible("Hole in one!")

  // The ball is drawn on the stage.
  for target in [
    post_switch,
    css("#route"),
    css("#stage"),
    css("#strip"),
    role(:button, "Next parcel"),
  ] {
    expect is_on_screen(tab.bounding_box(target), width, height)
  }
}

// The game fitted each of these before it had a switch or a route, with little to spare.
const tight_windows = [
  (320, 788), (360, 764), (390, 764), (544, 320), (568, 320), (667, 320), (800, 380), (704, 624),
]

// The Wreath has the longest route. A touch screen has larger buttons.
test "the switch and the route take no room that a phone doesn't have" {
  set_time_limit(120s)
  tab = open_phone(1280, 800)
  tab.set_frame_rate(2)
  if each(false, true) { flip_switch(tab) }
  for parcel in ["The Paperweight", "The Picture Frame", "The Wreath"] {
    go_to(tab, parcel)
    for (width, height) in tight_windows {
      tab.resize(width, height)
      parts = tab.bounding_boxes(css(".masthead > *, .label, #stage, .mat, .controls"))
      for i, part in parts {
        expect is_on_screen(part, width, height) and not parts[..i].any(it => it.overlaps(part))
      }

      expect tab.bounding_box(css("main")).height <= F64(height)
      expect tab.bounding_box(css("#stage")).height >= min(F64(height) * 0.35, 220.0)
      for part in ["html", ".label", ".controls", ".extras", ".extras button:first-child"] {
        expect not tab.overflows_horizontally(css(part))
      }

      for name in ["Take back", "Start over"] { expect not tab.overflows_horizontally(name) }
    }
  }
}

test "on a phone, Take back is on the screen with all else that a round needs" {
  (width, height) = each((390, 800), (800, 380), (568, 320))
  tab = open_registered()
  tab.resize(width, height)
  play_quickly(tab, 90, 17)
  wait(3s)
  buttons =
    ["Take back", "Start over", "Find the postmark", "Putt"].map(name => role(:button, name))
  for target in buttons + [css("#route"), css(".grip"), css("#strip")] {
    expect is_on_screen(tab.bounding_box(target), width, height)
  }

  for button in buttons {
    expect not tab.overflows_horizontally(button) and tab.bounding_box(button).width >= 44.0
  }
}

test "a double click on Next parcel doesn't putt on the new one" {
  tab = open_game()
  play(tab, 90, 40)
  tab.double_click("Next parcel")
  expect tab.is_visible("The Shoebox") and text_of(tab, "#putts") == "0"
}

test "random clicks and keys never break the page" {
  set_time_limit(120s)
  tab = if each(false, true) { open_registered() } else { open_game() }
  tab.run_random_steps(60)
}
