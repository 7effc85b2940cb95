// Turning the parcel.
import test_tabs { css, wait }
import ./helpers { ball_pixel, open_game, play, sliders, text_of }
import ./rules/geometry { point }

with test_tabs

test "finding the stamp turns the ball out of sight, and finding the ball brings it back" {
  tab = open_game()
  tab.click("Find the stamp")
  wait(2s)
  expect tab.count(css(".grip")) == 0
  tab.click("Find the ball")
  wait(2s)
  expect tab.count(css(".grip")) == 1
  for _ in 0..20 { tab.press("d") }
  expect tab.count(css(".grip")) == 0 and tab.is_visible("Find the ball")
}

test "a putt that a corner stops at once still brings the ball back into view" {
  tab = open_game()
  play(tab, 315, 100)
  tab.click("Find the stamp")
  wait(2s)
  expect tab.count(css(".grip")) == 0
  play(tab, 315, 100)
  wait(2s)
  expect text_of(tab, "#putts") == "2" and tab.count(css(".grip")) == 1
}

test "A, D, W and S turn the parcel and leave the aim alone, and F finds the stamp and the ball" {
  tab = open_game()
  tab.resize(1280, 800)
  start = ball_pixel(tab)
  for (there, back, way) in [("a", "d", point(-1.0, 0.0)), ("w", "s", point(0.0, -1.0))] {
    tab.press(there)
    expect (ball_pixel(tab) - start).dot(way) > 10.0
    tab.press(back)
    expect ball_pixel(tab) == start and sliders(tab) == "105° at 25%"
  }

  for (grips, button) in [(0, "Find the ball"), (1, "Find the stamp")] {
    tab.press("f")
    wait(2s)
    expect tab.count(css(".grip")) == grips and tab.is_visible(button)
  }
}
