import test_tabs { BrowserTab, css, wait }
import ./helpers {
  flip_switch, go_to, let_ball_stop, open_game, open_registered, play_quickly, post_switch, strike,
  text_of,
}

with test_tabs

fn is_on(tab: BrowserTab) -> Bool { tab.is_checked(post_switch) }

// The kind of post, and then Putts, Par and Best.
fn figures(tab: BrowserTab) -> Text { text_of(tab, ".label .kind, .label dd") }

test "Registered post is off at first, and the browser keeps it either way" {
  tab = open_game()
  expect not is_on(tab) and figures(tab) == "Ordinary post|0|2|–"
  flip_switch(tab)
  tab.reload()
  expect is_on(tab) and figures(tab) == "Registered post|0|4|–"
  go_to(tab, "The Books")
  expect is_on(tab) and figures(tab) == "Registered post|0|5|–"
  flip_switch(tab)
  tab.reload()
  expect not is_on(tab) and figures(tab) == "Ordinary post|0|3|–"
}

test "a registered hole in one is a registered best, through a replay, and no ordinary one" {
  tab = open_registered()
  play_quickly(tab, 49, 95)
  expect tab.is_visible("Hole in one!")
  tab.click("Replay")
  let_ball_stop(tab)
  expect figures(tab) == "Registered post|1|4|1"
  flip_switch(tab)
  expect figures(tab) == "Ordinary post|0|2|–"
}

test "old scores are ordinary bests, and a winning putt counts for the kind it was struck in" {
  tab = open_game(stored: [("scores", `{"best":{"The Small Box":1}}`)])
  flip_switch(tab)
  expect figures(tab) == "Registered post|0|4|–"
  play_quickly(tab, 49, 90)
  strike(tab, 0, 10)
  wait(200ms)
  expect tab.is_visible("Skip ahead") and figures(tab) == "Registered post|2|4|–"
  flip_switch(tab)
  expect figures(tab) == "Ordinary post|0|2|1"
  expect tab.attribute(css("#stage"), "aria-label")
    == "The Small Box. The ball is on Top, and the stamp on Bottom."
  flip_switch(tab)
  tab.reload()
  expect is_on(tab) and figures(tab) == "Registered post|0|4|2"
  tab.click("All parcels")
  expect text_of(tab, "#tally") == "1 of 9 delivered, in 2 putts, 2 under par."
  expect text_of(tab, "dialog .kind") == "Registered post"
  expect tab.texts(css("dialog small"))[..3] == ["Best 2, par 4", "Par 4", "Par 5"]
  expect tab.stored(:local, "scores") == `{"best":{"The Small Box":1}}`
}

test "an ordinary winning putt is no registered best, if the switch is changed while it rolls" {
  tab = open_game()
  strike(tab, 90, 35)
  flip_switch(tab)
  wait(5s)
  expect figures(tab) == "Registered post|0|4|–"
  flip_switch(tab)
  tab.click("All parcels")
  expect text_of(tab, "dialog .kind, #tally")
    == "Ordinary post|1 of 9 delivered, in 1 putt, 1 under par."
}

test "two tabs can play the two kinds of post at once" {
  first = open_game()
  play_quickly(first, 90, 20)
  second = open_registered()
  expect not is_on(first) and figures(first) == "Ordinary post|1|2|–"
  strike(first, 180, 20)
  strike(second, 49, 95)
  let_ball_stop(first)
  let_ball_stop(second)
  expect figures(first) == "Ordinary post|2|2|2" and figures(second) == "Registered post|1|4|1"
}

test "a registered score that can't be saved is reported only once the ball stops" {
  tab = open_registered()
  tab.set_storage_full(true)
  strike(tab, 49, 95)
  wait(600ms)
  expect not tab.screen().contains("couldn't be saved")
  tab.click("Skip ahead")
  expect tab.screen().contains("couldn't be saved") and text_of(tab, "#best") == "1"
}

test "a round of one kind lowers its own best, and leaves the other kind's as it was saved" {
  (own, other, degrees, power) =
    each(("scores", "registered_scores", 90, 35), ("registered_scores", "scores", 49, 95))
  five = `{"best":{"The Small Box":5}}`
  tab = open_game(stored: [(own, five), (other, five)])
  if own == "registered_scores" { flip_switch(tab) }
  play_quickly(tab, degrees, power)
  expect tab.stored(:local, own) == `{"best":{"The Small Box":1}}`
  expect tab.stored(:local, other) == five
  flip_switch(tab)
  expect text_of(tab, "#best") == "5"
}
