// The hint.
import test_tabs { css, wait }
import ./helpers { open_game, play }

with test_tabs

test "the hint is left out where it would cover the aim's dots" {
  tab = open_game()
  for (degrees, has_hint) in [(330, false), (150, true)] {
    tab.type("Aim", "{degrees}")
    expect tab.is_visible("Pull back, and let go") == has_hint
  }
}

// These two putts leave the parcel turned with the stamp's caption below the tee, and above it.
test "the hint comes back with the tee, unless it would cover a caption" {
  (degrees, has_hint) = each((90, true), (45, false))
  tab = open_game()
  expect tab.is_visible("Pull back, and let go")
  play(tab, degrees, 30)
  wait(2s)
  tab.press("u")
  wait(3s)
  expect tab.count(css(".grip")) == 1 and tab.is_visible("Pull back, and let go") == has_hint
}
