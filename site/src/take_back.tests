// Taking putts back.
import test_tabs { BrowserTab, becomes_true, css, wait }
import ./helpers {
  faces, flip_switch, go_to, let_ball_stop, open_game, open_registered, play, play_quickly,
  route_states, sliders, standing, strike, text_of,
}

with test_tabs

fn is_mat_empty(tab: BrowserTab) -> Bool {
  tab.is_visible("After each putt, the faces that it crossed unfold here.")
    and faces(tab) == ""
    and text_of(tab, "#outcome") == ""
    and not tab.is_visible("Replay")
}

test "a putt that's taken back costs nothing, and leaves its aim to be adjusted" {
  tab = open_game()
  expect tab.is_disabled("Take back")
  play(tab, 90, 16)
  expect faces(tab) == "Top|Right"
  tab.click("Take back")
  expect standing(tab) == "Top, 0" and sliders(tab) == "90° at 16%"
  expect is_mat_empty(tab) and tab.is_disabled("Take back")
  play(tab, 90, 35)
  expect tab.is_visible("Hole in one!") and text_of(tab, "#best") == "1"
}

test "each press of U takes back one putt and its postmark, however long it's held" {
  set_time_limit(120s)
  tab = open_registered()
  for (degrees, power) in [(90, 17), (270, 22), (270, 17)] { play_quickly(tab, degrees, power) }
  expect standing(tab) == "Left, 3" and route_states(tab) == "collected collected collected"
  tab.press("u")
  expect standing(tab) == "Front, 2" and route_states(tab) == "collected collected next"
  expect sliders(tab) == "270° at 17%" and faces(tab) == "Right|FrontP2"
  tab.key_down("u")
  for _ in 0..20 {
    wait(100ms)
    tab.key_repeat("u")
  }

  tab.key_up("u")
  expect standing(tab) == "Right, 1" and route_states(tab) == "collected next later"
  expect sliders(tab) == "270° at 22%"
  tab.press("u")
  expect standing(tab) == "Top, 0" and route_states(tab) == "next later later"
  expect sliders(tab) == "90° at 17%"
}

test "holding Enter on Take back takes back one putt, and the keys work once it's disabled" {
  tab = open_game()
  for _ in 0..2 { play_quickly(tab, 90, 2) }
  tab.focus("Take back")
  tab.key_down("enter")
  tab.key_repeat("enter")
  tab.key_up("enter")
  expect standing(tab) == "Top, 1"
  tab.press("enter")
  wait(200ms)
  expect tab.is_disabled("Take back")
  tab.press("up")
  tab.press("space")
  expect standing(tab) == "Top, 1" and sliders(tab) == "90° at 3%"
}

test "a putt that's taken back as it rolls ends at once, and can be played again" {
  set_time_limit(120s)
  tab = open_registered()
  strike(tab, 48, 95)
  expect becomes_true(2s, () => route_states(tab) == "collected next later")
  tab.click("Take back")
  for delay in [0s, 6s] {
    wait(delay)
    expect standing(tab) == "Top, 0" and route_states(tab) == "next later later"
    expect is_mat_empty(tab) and sliders(tab) == "48° at 95%"
  }

  tab.click("Putt")
  let_ball_stop(tab)
  expect faces(tab) == "Top|Back|RightP1|Bottom|FrontP2" and standing(tab) == "Front, 1"
  expect text_of(tab, "#outcome") == "The ball ran into a corner, and stopped on Front."
  tab.click("Take back")
  expect sliders(tab) == "48° at 95%"
}

test "the putt before comes back to the mat, and its replay leaves the sliders alone" {
  set_time_limit(120s)
  tab = open_registered()
  for (degrees, power) in [(90, 35), (0, 5), (40, 55)] { play_quickly(tab, degrees, power) }
  tab.click("Take back")
  for is_replay in [false, true] {
    if is_replay {
      tab.click("Replay")
      expect tab.is_visible("Skip ahead")
      let_ball_stop(tab)
    }

    expect standing(tab) == "Bottom, 2" and faces(tab) == "Bottom" and sliders(tab) == "40° at 55%"
    expect text_of(tab, "#outcome") == "It's on the stamp, but postmark 2, on Front, is next."
  }

  tab.click("Putt")
  let_ball_stop(tab)
  play_quickly(tab, 0, 60)
  expect tab.is_visible("4 putts, right on par.") and text_of(tab, "#best") == "4"
}

test "a putt that bounced off string comes back with its own faces and message" {
  tab = open_game()
  go_to(tab, "The Tea Packet")
  for (degrees, power) in [(180, 30), (90, 2)] { play_quickly(tab, degrees, power) }
  expect faces(tab) == "Base"
  tab.press("u")
  expect standing(tab) == "Base, 1" and faces(tab) == "Base|Side B|Base"
  expect text_of(tab, "#outcome") == "The ball bounced off string, and stopped on Base."
  expect sliders(tab) == "90° at 2%"
}

test "Take back during a replay ends it, and takes back the putt that was being shown" {
  tab = open_registered()
  for (degrees, power) in [(90, 17), (270, 22)] { play_quickly(tab, degrees, power) }
  tab.click("Replay")
  wait(500ms)
  tab.click("Take back")
  for delay in [0s, 3s] {
    wait(delay)
    expect standing(tab) == "Right, 1" and route_states(tab) == "collected next later"
    expect faces(tab) == "Top|RightP1" and sliders(tab) == "270° at 22%" and tab.is_enabled("Aim")
  }
}

type FreshStart = start_over | next_parcel | switch | reload

test "a fresh start leaves nothing to take back, and U then doesn't even turn the parcel" {
  tab = open_game()
  play_quickly(tab, 90, 16)
  match FreshStart.all[each(0..FreshStart.all.size)] {
    :start_over => tab.click("Start over")
    :next_parcel => tab.press("n")
    :switch => flip_switch(tab)
    :reload => tab.reload()
  }

  tab.press("f")
  before = (tab.screen(), sliders(tab))
  tab.press("u")
  expect tab.is_disabled("Take back") and tab.is_visible("Find the ball")
  expect (tab.screen(), sliders(tab)) == before
}

test "the parcel turns to show the ball that's been put back" {
  tab = open_registered()
  play_quickly(tab, 90, 35)
  if each(false, true) { tab.press("d") }
  wait(2s)
  tab.press("u")
  expect tab.count(css(".grip")) == 0
  wait(2s)
  expect tab.count(css(".grip")) == 1
}

test "Start over brings back the last aim from the tee, even if that putt was taken back" {
  tab = open_game()
  for (degrees, power) in [(90, 16), (80, 12)] {
    play_quickly(tab, degrees, power)
    tab.press("u")
    tab.press("up")
    tab.press("r")
    expect sliders(tab) == "{degrees}° at {power}%"
  }
}
