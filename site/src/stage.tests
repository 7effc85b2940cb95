// The hint.
import test_tabs { css, wait }
import ./helpers { open_game, play, pull_back, shows_hint, text_of }

with test_tabs

test "the hint is left out where it would cover the aim's dots" {
  tab = open_game()
  for (degrees, is_hinted) in [(330, false), (150, true)] {
    tab.type("Aim", "{degrees}")
    expect shows_hint(tab) == is_hinted
  }
}

// These two putts leave the parcel turned with the stamp's caption below the tee, and above it.
test "the hint comes back with the tee, unless it would cover a caption" {
  (degrees, is_hinted) = each((90, true), (45, false))
  tab = open_game()
  expect shows_hint(tab)
  play(tab, degrees, 30)
  wait(2s)
  tab.press("u")
  wait(3s)
  expect tab.count(css(".grip")) == 1 and shows_hint(tab) == is_hinted
}

test "the hint goes during a pull, and comes back if that's called off" {
  tab = open_game()
  tab.resize(1280, 800)
  pull_back(tab, point(-80.0, 0.0))
  expect not shows_hint(tab)
  tab.press("escape")
  tab.pointer_up()
  expect shows_hint(tab) and text_of(tab, "#putts") == "0"
}

test "the hint has the size and place that are kept clear for it" {
  tab = open_game()
  (hint, grip) = (tab.bounding_box(css(".grip span")), tab.bounding_box(css(".grip")))
  extent = point(hint.width, hint.height)
  step = point(hint.x - grip.x, hint.y - grip.y) + (extent - point(grip.width, grip.height)) / 2.0
  expect (extent - hint_extent).length() < 1.0 and (step - hint_step).length() < 1.0
}
