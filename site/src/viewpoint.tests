// Turning the parcel.
import test_tabs { css, wait }
import ./helpers { open_game, play, text_of }

with test_tabs

test "finding the stamp turns the ball out of sight, and finding the ball brings it back" {
  tab = open_game()
  tab.click("Find the stamp")
  wait(2s)
  expect tab.count(css(".grip")) == 0
  tab.click("Find the ball")
  wait(2s)
  expect tab.count(css(".grip")) == 1
  for _ in 0..20 { tab.press("d") }
  expect tab.count(css(".grip")) == 0 and tab.is_visible("Find the ball")
}

test "a putt that a corner stops at once still brings the ball back into view" {
  tab = open_game()
  play(tab, 315, 100)
  tab.click("Find the stamp")
  wait(2s)
  expect tab.count(css(".grip")) == 0
  play(tab, 315, 100)
  wait(2s)
  expect text_of(tab, "#putts") == "2" and tab.count(css(".grip")) == 1
}
