// Steps that the tests share.
import test_tabs {
  BoundingBox, BrowserTab, becomes_true, css, open_blank_tab, open_tab, role, wait,
}
import ./rules/parcels { Parcel }
import ./rules/shot { Shot }
import ./scene/camera
import ./scene/lens { Turn }
import ./scene/playback

pub fn open_game() -> BrowserTab {
  tab = open_tab("/")
  tab.set_frame_rate(10)
  wait(200ms)
  tab
}

pub fn open_phone(width: Int, height: Int) -> BrowserTab {
  tab = open_blank_tab()
  tab.add_touch_screen()
  tab.resize(width, height)
  tab.visit("/")
  tab.set_frame_rate(10)
  wait(200ms)
  tab
}

pub fn is_on_screen(box: BoundingBox, width: Int, height: Int) -> Bool {
  box.x >= 0.0
    and box.y >= 0.0
    and box.x + box.width <= F64(width)
    and box.y + box.height <= F64(height)
}

pub fn text_of(tab: BrowserTab, selector: Str) -> Text { tab.texts(css(selector)).join("|") }

pub fn sliders(tab: BrowserTab) -> Text { "{tab.value("Aim")}° at {tab.value("Power")}%" }

pub fn strike(tab: BrowserTab, degrees: Int, power: Int) {
  tab.type("Aim", "{degrees}")
  tab.type("Power", "{power}")
  tab.click("Putt")
}

pub fn let_ball_stop(tab: BrowserTab) {
  expect becomes_true(20s, () => not tab.is_visible("Skip ahead"))
}

pub fn play(tab: BrowserTab, degrees: Int, power: Int) {
  strike(tab, degrees, power)
  let_ball_stop(tab)
}

pub fn flip_switch(tab: BrowserTab) { tab.click(role(:switch, "Registered post")) }

pub fn open_registered() -> BrowserTab {
  tab = open_game()
  flip_switch(tab)
  tab
}

// Plays a putt, and skips most of its roll.
pub fn play_quickly(tab: BrowserTab, degrees: Int, power: Int) {
  strike(tab, degrees, power)
  wait(600ms)
  if tab.is_visible("Skip ahead") { tab.click("Skip ahead") }
  let_ball_stop(tab)
}

// How each of the route's postmarks stands, as a screen reader is told.
pub fn route_states(tab: BrowserTab) -> Text {
  tab.texts(css("#route .sr-only")).map(line => "{line.cut_text(": ").1 else ""}").join(" ")
}

// How the parcel is turned once it has settled after a first putt, at ten frames a second.
pub fn turn_after(parcel: Parcel, shot: Shot) -> Turn {
  solid = parcel.course.solid
  var turn = camera.opening(solid, parcel.tee)
  for frame in 1..60 {
    time = F64(frame) / 10.0
    goal = if time < playback.duration(shot) {
      camera.following(solid, shot, time, turn)
    } else {
      camera.showing(solid, shot.finish().spot(), turn)
    }

    if not goal.is_reached(turn) { turn = goal.approach(turn, 0.1) }
  }

  turn
}
