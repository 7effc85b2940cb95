// Steps that the page's tests share.
import test_tabs { BoundingBox, BrowserTab, becomes_true, css, open_blank_tab, role, wait }
import ./rules/geometry { Point, point }
import ./rules/parcels { Parcel, parcels }
import ./rules/shot { Shot }
import ./scene/camera
import ./scene/lens { Turn }
import ./scene/playback

pub const post_switch = role(:switch, "Registered post")

// `stored` has the keys and texts that are in local storage already.
pub fn open_game(stored: [(Str, Str)] = []) -> BrowserTab {
  tab = open_blank_tab()
  for (key, text) in stored { tab.store(:local, key, text) }
  load(tab)
}

pub fn open_registered() -> BrowserTab {
  tab = open_game()
  flip_switch(tab)
  tab
}

pub fn open_phone(width: Int, height: Int) -> BrowserTab {
  tab = open_blank_tab()
  tab.add_touch_screen()
  tab.resize(width, height)
  load(tab)
}

fn load(tab: BrowserTab) -> BrowserTab {
  tab.visit("/")
  tab.set_frame_rate(10)
  wait(200ms)
  tab
}

pub fn flip_switch(tab: BrowserTab) { tab.click(post_switch) }

pub fn is_registered(tab: BrowserTab) -> Bool { tab.is_checked(post_switch) }

// Presses N until this parcel is open.
pub fn go_to(tab: BrowserTab, name: Str) {
  for _ in parcels {
    if parcel_name(tab) == name { return }
    tab.press("n")
  }

  panic("N never reached {name}")
}

pub fn choose_from_shelf(tab: BrowserTab, name: Str) {
  tab.click("All parcels")
  tab.click(css("strong", text: name))
}

// Taps the middle of a box, whatever is there.
pub fn tap_on(tab: BrowserTab, box: BoundingBox) {
  tab.finger_down(css("main"), box.x + box.width / 2.0, box.y + box.height / 2.0)
  tab.finger_up()
}

// Where the ball is, from the stage's top left corner.
pub fn ball_pixel(tab: BrowserTab) -> Point {
  (ring, area) = (tab.bounding_box(css(".grip")), tab.bounding_box(css("#stage")))
  point(ring.x + ring.width / 2.0 - area.x, ring.y + ring.height / 2.0 - area.y)
}

pub fn move_to(tab: BrowserTab, at: Point) { tab.point_at(css("#stage"), at.x, at.y) }

// Presses on the ball and pulls back, without letting go.
pub fn pull_back(tab: BrowserTab, by: Point) {
  ball = ball_pixel(tab)
  move_to(tab, ball)
  tab.pointer_down()
  move_to(tab, ball + by)
}

pub fn set_sliders(tab: BrowserTab, degrees: Int, power: Int) {
  tab.type("Aim", "{degrees}")
  tab.type("Power", "{power}")
}

pub fn strike(tab: BrowserTab, degrees: Int, power: Int) {
  set_sliders(tab, degrees, power)
  tab.click("Putt")
}

pub fn let_ball_stop(tab: BrowserTab) {
  expect becomes_true(20s, () => not tab.is_visible("Skip ahead"))
}

pub fn play(tab: BrowserTab, degrees: Int, power: Int) {
  strike(tab, degrees, power)
  let_ball_stop(tab)
}

// Plays a putt, and skips most of its roll.
pub fn play_quickly(tab: BrowserTab, degrees: Int, power: Int) {
  strike(tab, degrees, power)
  wait(600ms)
  if tab.is_visible("Skip ahead") { tab.click("Skip ahead") }
  let_ball_stop(tab)
}

pub fn text_of(tab: BrowserTab, selector: Str) -> Text { tab.texts(css(selector)).join("|") }

pub fn parcel_name(tab: BrowserTab) -> Text { text_of(tab, ".label h2") }

pub fn sliders(tab: BrowserTab) -> Text { "{tab.value("Aim")}° at {tab.value("Power")}%" }

pub fn shows_hint(tab: BrowserTab) -> Bool { tab.is_visible("Pull back, and let go") }

// The face that the ball is on, and then Putts.
pub fn standing(tab: BrowserTab) -> Text {
  description = tab.attribute(css("#stage"), "aria-label") else ""
  face = (description.cut_text("The ball is on ").1 else "").cut(',').0
  "{face}, {text_of(tab, "#putts")}"
}

// The kind of post, and then Putts, Par and Best.
pub fn figures(tab: BrowserTab) -> Text { text_of(tab, ".label .kind, .label dd") }

// The list of the faces that the latest putt crossed.
pub fn faces(tab: BrowserTab) -> Text { text_of(tab, "#faces li") }

// How each of the route's postmarks stands, as a screen reader is told.
pub fn route_states(tab: BrowserTab) -> Text {
  tab.texts(css("#route .sr-only")).map(line => "{line.cut_text(": ").1 else ""}").join(" ")
}

// How the parcel is turned once it has settled after a first putt, at ten frames a second.
pub fn turn_after(parcel: Parcel, shot: Shot) -> Turn {
  solid = parcel.course.solid
  var turn = camera.opening(solid, parcel.tee)
  for frame in 1..60 {
    time = F64(frame) / 10.0
    goal = if time < playback.duration(shot) {
      camera.following(solid, shot, time, turn)
    } else {
      camera.showing(solid, shot.finish().spot(), turn)
    }

    if not goal.is_reached(turn) { turn = goal.approach(turn, 0.1) }
  }

  turn
}
