import test_tabs { css }
import ./helpers { open_game, open_registered }

with test_tabs

test "the page opens on a brown paper parcel" {
  tab = open_game()
  (canvas, stage) = (tab.bounding_box(css("#picture")), tab.bounding_box(css("#stage")))
  paper = tab.color_at(css("#picture"), canvas.width / 2.0, stage.height / 2.0)
  expect paper.a == 255 and paper.r > paper.g > paper.b
  expect tab.color_at(css("#picture"), 5.0, 5.0).a == 0
}

test "random clicks and keys never break the page" {
  set_time_limit(120s)
  tab = if each(false, true) { open_registered() } else { open_game() }
  tab.run_random_steps(60)
}
