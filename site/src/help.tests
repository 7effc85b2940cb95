import test_tabs { css }
import ./helpers { open_game, open_phone, text_of }

with test_tabs

test "the help lists the keys, and they do nothing while it's open" {
  tab = open_game()
  tab.click("How to play")
  expect tab.is_visible("Next parcel")
  tab.press("n")
  tab.press("escape")
  expect tab.count(css("dialog")) == 0 and tab.is_visible("The Small Box")
}

test "the help says that a ball which only grazes a corner rolls on" {
  tab = open_game()
  tab.click("How to play")
  expect tab.has_text(css("dialog"), "One that only grazes a corner rolls on.")
}

test "the help explains Take back, and gives its key" {
  tab = open_game()
  tab.click("How to play")
  expect tab.has_text(css("dialog"), "undoes your last putt at no cost")
  expect text_of(tab, ".keys dt, .keys dd").contains("Take back a putt|U")
}

test "the help explains registered post" {
  tab = open_game()
  tab.click("How to play")
  for words in ["three postmarks, in order", "P1, P2 and P3", "Find the postmark", "kept apart"] {
    expect tab.has_text(css("dialog"), words)
  }
}

test "the help explains the buttons" {
  tab = open_phone(390, 800)
  tab.tap("How to play")
  expect tab.has_text(css("dialog"), "change the aim by one degree, or the power by one percent")
}
