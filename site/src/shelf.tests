import test_tabs { BrowserTab, css, wait }
import ./helpers {
  choose_from_shelf, go_to, let_ball_stop, open_game, open_registered, play, strike, text_of,
}
import ./rules/parcels { aces, registered_aces }

with test_tabs

test "the best score is kept through a worse round and a reload" {
  tab = open_game()
  expect text_of(tab, "#best") == "–"
  play(tab, 90, 20)
  play(tab, 180, 20)
  expect text_of(tab, "#best") == "2"
  tab.click("Start over")
  for (degrees, power) in [(90, 5), (90, 15), (180, 20)] { play(tab, degrees, power) }
  expect tab.is_visible("3 putts, 1 over par.") and text_of(tab, "#best") == "2"
  tab.reload()
  tab.click("All parcels")
  expect text_of(tab, "#tally") == "1 of 9 delivered, in 2 putts, right on par."
  expect text_of(tab, ".done") == "Best 2, par 2"
}

test "a winning putt counts for its own parcel, if that's left while the ball is rolling" {
  tab = open_game()
  strike(tab, 90, 40)
  choose_from_shelf(tab, "The Hatbox")
  wait(6s)
  expect text_of(tab, ".eyebrow") == "Parcel 6 of 9" and text_of(tab, "#par") == "3"
  expect text_of(tab, "#best") == "–"
  tab.reload()
  expect tab.is_visible("The Hatbox")
  tab.click("All parcels")
  expect text_of(tab, "#tally") == "1 of 9 delivered, in 1 putt, 1 under par."
}

test "a winning putt counts after a reload that cuts its roll short" {
  tab = open_game()
  strike(tab, 90, 35)
  wait(500ms)
  expect tab.is_visible("Skip ahead") and text_of(tab, "#best") == "–"
  tab.reload()
  expect text_of(tab, "#best") == "1"
}

type Ending = stay | skip | replay | reload | take_back | start_over | go_round

fn end_roll(tab: BrowserTab, ending: Ending) {
  match ending {
    :stay => let_ball_stop(tab)
    :skip => tab.click("Skip ahead")
    :replay => {
      tab.click("Skip ahead")
      tab.click("Replay")
    }
    :reload => tab.reload()
    :take_back => tab.press("u")
    :start_over => tab.press("r")
    :go_round => for name in ["The Wreath", "The Small Box"] { go_to(tab, name) }
  }
}

// At 35% the ball stops on the stamp, and at 100% it skids across.
test "however its roll ends, a putt counts toward the best just if it delivers the parcel" {
  set_time_limit(120s)
  (power, best) = each((35, "1"), (100, "–"))
  tab = open_game()
  strike(tab, 90, power)
  wait(600ms)
  expect text_of(tab, "#best") == "–"
  end_roll(tab, Ending.all[each(0..Ending.all.size)])
  expect text_of(tab, "#best") == best
  tab.reload()
  expect tab.is_visible("The Small Box") and text_of(tab, "#best") == best
}

// All that the page and its shelf say, a moment after a putt is struck.
fn words_while_rolling(tab: BrowserTab, power: Int) -> Text {
  strike(tab, 90, power)
  wait(200ms)
  page = tab.screen().replace("{power}", "…")
  tab.click("All parcels")
  shelf = text_of(tab, "dialog")
  tab.press("escape")
  page + shelf
}

// The ball is still on Top when these are read. A failed save would raise a notice.
test "while it rolls, a winning putt reads just like a losing one" {
  set_time_limit(120s)
  tab = open_game()
  if each(false, true) {
    for (degrees, power) in [(90, 20), (180, 20)] { play(tab, degrees, power) }
    tab.press("r")
  }

  is_full = each(false, true)
  tab.set_storage_full(is_full)
  losing = words_while_rolling(tab, 27)
  tab.press("r")
  expect words_while_rolling(tab, 35) == losing
  end_roll(tab, each(Ending.stay, Ending.start_over, Ending.take_back))
  expect text_of(tab, "#best") == "1"
  expect tab.screen().contains("couldn't be saved") == is_full
}

test "choosing the parcel that's being played doesn't start it over" {
  tab = open_game()
  play(tab, 90, 5)
  choose_from_shelf(tab, "The Small Box")
  expect text_of(tab, "#putts") == "1" and tab.count(css("dialog")) == 0
}

test "two tabs that play at once both keep their scores" {
  (first, second) = (open_game(), open_game())
  go_to(second, "The Shoebox")
  strike(first, aces[0].degrees, aces[0].power)
  strike(second, aces[1].degrees, aces[1].power)
  let_ball_stop(first)
  let_ball_stop(second)
  first.click("All parcels")
  expect text_of(first, "#tally") == "2 of 9 delivered, in 2 putts, 2 under par."
}

test "saved text that makes no sense is ignored" {
  tab = open_game(stored: [("scores", `{"best":{"The Small Box":-4}}`), ("parcel", `"The Piano"`)])
  expect tab.is_visible("The Small Box") and text_of(tab, "#best") == "–"
}

test "all nine parcels can be played through to the scores" {
  set_time_limit(120s)
  tab = open_game()
  tab.set_frame_rate(2)
  for number, ace in aces {
    strike(tab, ace.degrees, ace.power)
    wait(3s)
    tab.click("Skip ahead")
    let_ball_stop(tab)
    expect tab.is_visible("Hole in one!")
    tab.click(if number < 8 { "Next parcel" } else { "See your scores" })
  }

  expect text_of(tab, "#tally") == "Every parcel delivered, in 9 putts, 16 under par!"
}

test "all nine parcels can be played by registered post, which leaves the ordinary scores empty" {
  set_time_limit(120s)
  tab = open_registered()
  tab.set_frame_rate(2)
  for number, ace in registered_aces {
    strike(tab, ace.degrees, ace.power)
    wait(3s)
    tab.click("Skip ahead")
    let_ball_stop(tab)
    expect tab.is_visible("Hole in one!") and tab.count(css("#faces .postmark")) == 3
    tab.click(if number < 8 { "Next parcel" } else { "See your scores" })
  }

  expect text_of(tab, "#tally") == "Every parcel delivered, in 9 putts, 34 under par!"
  expect tab.stored(:local, "scores") is none
}
