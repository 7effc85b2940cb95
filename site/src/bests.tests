// Best scores: which putts count, when they show, and how the two kinds of post are kept apart.
import test_tabs { BrowserTab, css, wait }
import ./helpers {
  choose_from_shelf, figures, flip_switch, go_to, is_registered, let_ball_stop, open_game,
  open_registered, parcel_name, play, play_quickly, sliders, standing, strike, text_of,
}
import ./rules/parcels { aces }

with test_tabs

test "the best score is kept through a worse round and a reload" {
  tab = open_game()
  expect text_of(tab, "#best") == "–"
  play(tab, 90, 20)
  play(tab, 180, 20)
  expect text_of(tab, "#best") == "2"
  tab.click("Start over")
  for (degrees, power) in [(90, 5), (90, 15), (180, 20)] { play(tab, degrees, power) }
  expect tab.is_visible("3 putts, 1 over par.") and text_of(tab, "#best") == "2"
  tab.reload()
  tab.click("All parcels")
  expect text_of(tab, "#tally") == "1 of 9 delivered, in 2 putts, right on par."
  expect text_of(tab, ".done") == "Best 2, par 2"
}

test "a winning putt counts for its own parcel, if that's left while the ball is rolling" {
  tab = open_game()
  strike(tab, 90, 40)
  choose_from_shelf(tab, "The Hatbox")
  wait(6s)
  expect text_of(tab, ".eyebrow") == "Parcel 6 of 9" and text_of(tab, "#par") == "3"
  expect text_of(tab, "#best") == "–"
  tab.reload()
  expect tab.is_visible("The Hatbox")
  tab.click("All parcels")
  expect text_of(tab, "#tally") == "1 of 9 delivered, in 1 putt, 1 under par."
}

test "a winning putt counts after a reload that cuts its roll short" {
  tab = open_game()
  strike(tab, 90, 35)
  wait(500ms)
  expect tab.is_visible("Skip ahead") and text_of(tab, "#best") == "–"
  tab.reload()
  expect text_of(tab, "#best") == "1"
}

type Ending = stay | skip | replay | reload | take_back | start_over | go_round

fn end_roll(tab: BrowserTab, ending: Ending) {
  match ending {
    :stay => let_ball_stop(tab)
    :skip => tab.click("Skip ahead")
    :replay => {
      tab.click("Skip ahead")
      tab.click("Replay")
    }
    :reload => tab.reload()
    :take_back => tab.press("u")
    :start_over => tab.press("r")
    :go_round => for name in ["The Wreath", "The Small Box"] { go_to(tab, name) }
  }
}

// At 35% the ball stops on the stamp, and at 100% it skids across.
test "however its roll ends, a putt counts toward the best just if it delivers the parcel" {
  set_time_limit(120s)
  (power, best) = each((35, "1"), (100, "–"))
  tab = open_game()
  strike(tab, 90, power)
  wait(600ms)
  expect text_of(tab, "#best") == "–"
  end_roll(tab, Ending.all[each(0..Ending.all.size)])
  expect text_of(tab, "#best") == best
  tab.reload()
  expect tab.is_visible("The Small Box") and text_of(tab, "#best") == best
}

test "a delivery can be taken back and played on from, but it has counted toward the best" {
  tab = open_game()
  for (degrees, power) in [(90, 20), (180, 20)] { play_quickly(tab, degrees, power) }
  expect tab.is_visible("Delivered")
  tab.click("Take back")
  expect standing(tab) == "Right, 1" and sliders(tab) == "180° at 20%"
  expect not tab.is_visible("Delivered") and text_of(tab, "#best") == "2"
  tab.click("Take back")
  play_quickly(tab, 90, 35)
  expect text_of(tab, "#best") == "1"
}

// All that the page and its shelf say, a moment after a putt is struck.
fn words_while_rolling(tab: BrowserTab, power: Int) -> Text {
  strike(tab, 90, power)
  wait(200ms)
  page = tab.screen().replace("{power}", "…")
  tab.click("All parcels")
  shelf = text_of(tab, "dialog")
  tab.press("escape")
  page + shelf
}

// The ball is still on Top when these are read. A failed save would raise a notice.
test "while it rolls, a winning putt reads just like a losing one" {
  set_time_limit(120s)
  tab = open_game()
  if each(false, true) {
    for (degrees, power) in [(90, 20), (180, 20)] { play(tab, degrees, power) }
    tab.press("r")
  }

  is_full = each(false, true)
  tab.set_storage_full(is_full)
  losing = words_while_rolling(tab, 27)
  tab.press("r")
  expect words_while_rolling(tab, 35) == losing
  end_roll(tab, each(Ending.stay, Ending.start_over, Ending.take_back))
  expect text_of(tab, "#best") == "1"
  expect tab.screen().contains("couldn't be saved") == is_full
}

test "a score that can't be saved is reported once, if its parcel is left while the ball rolls" {
  tab = open_game()
  tab.set_storage_full(true)
  strike(tab, 90, 35)
  wait(600ms)
  expect tab.is_visible("Skip ahead") and not tab.screen().contains("saved")
  tab.press("n")
  for delay in [0s, 3s] {
    wait(delay)
    expect tab.count(css(".toast"), showing: "Your score couldn't be saved on this device.") == 1
    expect tab.count(css(".toast")) == 1
    expect parcel_name(tab) == "The Shoebox" and text_of(tab, "#best") == "–"
  }
}

test "a registered score that can't be saved is reported only once the ball stops" {
  tab = open_registered()
  tab.set_storage_full(true)
  strike(tab, 49, 95)
  wait(600ms)
  expect not tab.screen().contains("couldn't be saved")
  tab.click("Skip ahead")
  expect tab.screen().contains("couldn't be saved") and text_of(tab, "#best") == "1"
}

test "a registered hole in one is a registered best, through a replay, and no ordinary one" {
  tab = open_registered()
  play_quickly(tab, 49, 95)
  expect tab.is_visible("Hole in one!")
  tab.click("Replay")
  let_ball_stop(tab)
  expect figures(tab) == "Registered post|1|4|1"
  flip_switch(tab)
  expect figures(tab) == "Ordinary post|0|2|–"
}

test "old scores are ordinary bests, and a winning putt counts for the kind it was struck in" {
  tab = open_game(stored: [("scores", `{"best":{"The Small Box":1}}`)])
  flip_switch(tab)
  expect figures(tab) == "Registered post|0|4|–"
  play_quickly(tab, 49, 90)
  strike(tab, 0, 10)
  wait(200ms)
  expect tab.is_visible("Skip ahead") and figures(tab) == "Registered post|2|4|–"
  flip_switch(tab)
  expect figures(tab) == "Ordinary post|0|2|1"
  expect tab.attribute(css("#stage"), "aria-label")
    == "The Small Box. The ball is on Top, and the stamp on Bottom."
  flip_switch(tab)
  tab.reload()
  expect is_registered(tab) and figures(tab) == "Registered post|0|4|2"
  tab.click("All parcels")
  expect text_of(tab, "#tally") == "1 of 9 delivered, in 2 putts, 2 under par."
  expect text_of(tab, "dialog .kind") == "Registered post"
  expect tab.texts(css("dialog small"))[..3] == ["Best 2, par 4", "Par 4", "Par 5"]
  expect tab.stored(:local, "scores") == `{"best":{"The Small Box":1}}`
}

test "an ordinary winning putt is no registered best, if the switch is changed while it rolls" {
  tab = open_game()
  strike(tab, 90, 35)
  flip_switch(tab)
  wait(5s)
  expect figures(tab) == "Registered post|0|4|–"
  flip_switch(tab)
  tab.click("All parcels")
  expect text_of(tab, "dialog .kind, #tally")
    == "Ordinary post|1 of 9 delivered, in 1 putt, 1 under par."
}

test "a round of one kind lowers its own best, and leaves the other kind's as it was saved" {
  (own, other, degrees, power) =
    each(("scores", "registered_scores", 90, 35), ("registered_scores", "scores", 49, 95))
  five = `{"best":{"The Small Box":5}}`
  tab = open_game(stored: [(own, five), (other, five)])
  if own == "registered_scores" { flip_switch(tab) }
  play_quickly(tab, degrees, power)
  expect tab.stored(:local, own) == `{"best":{"The Small Box":1}}`
  expect tab.stored(:local, other) == five
  flip_switch(tab)
  expect text_of(tab, "#best") == "5"
}

test "two tabs that play at once both keep their scores" {
  (first, second) = (open_game(), open_game())
  go_to(second, "The Shoebox")
  strike(first, aces[0].degrees, aces[0].power)
  strike(second, aces[1].degrees, aces[1].power)
  let_ball_stop(first)
  let_ball_stop(second)
  first.click("All parcels")
  expect text_of(first, "#tally") == "2 of 9 delivered, in 2 putts, 2 under par."
}

test "two tabs can play the two kinds of post at once" {
  first = open_game()
  play_quickly(first, 90, 20)
  second = open_registered()
  expect not is_registered(first) and figures(first) == "Ordinary post|1|2|–"
  strike(first, 180, 20)
  strike(second, 49, 95)
  let_ball_stop(first)
  let_ball_stop(second)
  expect figures(first) == "Ordinary post|2|2|2" and figures(second) == "Registered post|1|4|1"
}
