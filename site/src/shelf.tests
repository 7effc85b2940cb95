import test_tabs { css, wait }
import ./helpers {
  choose_from_shelf, let_ball_stop, open_game, open_registered, play, strike, text_of,
}
import ./rules/parcels { Post, aces, registered_aces }

with test_tabs

test "with nothing saved, the list gives each par, and marks only the parcel that's open" {
  tab = open_game()
  tab.click("All parcels")
  expect text_of(tab, "#tally") == "None delivered yet. Play them in any order."
  expect text_of(tab, ".choice[aria-current=true] strong") == "The Small Box"
  expect tab.texts(css(".choice small")) == [2, 2, 3, 2, 3, 3, 3, 3, 4].map(par => "Par {par}")
}

test "choosing the parcel that's being played doesn't start it over" {
  tab = open_game()
  play(tab, 90, 5)
  choose_from_shelf(tab, "The Small Box")
  expect text_of(tab, "#putts") == "1" and tab.count(css("dialog")) == 0
}

test "all nine parcels can be played through to the scores, in either kind of post" {
  set_time_limit(120s)
  (post, putts, postmarks, tally, other_scores) = each(
    (Post.ordinary, aces, 0, "16 under par", "registered_scores"),
    (Post.registered, registered_aces, 3, "34 under par", "scores"),
  )

  tab = if post == :registered { open_registered() } else { open_game() }
  tab.set_frame_rate(2)
  for number, ace in putts {
    strike(tab, ace.degrees, ace.power)
    wait(3s)
    tab.click("Skip ahead")
    let_ball_stop(tab)
    expect tab.is_visible("Hole in one!") and tab.count(css("#faces .postmark")) == postmarks
    tab.click(if number < 8 { "Next parcel" } else { "See your scores" })
  }

  expect text_of(tab, "#tally") == "Every parcel delivered, in 9 putts, {tally}!"
  expect tab.stored(:local, other_scores) is none
}
