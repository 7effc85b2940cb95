import test_tabs { BrowserTab, css, wait }
import ./helpers {
  ball_pixel, flip_switch, go_to, is_registered, let_ball_stop, move_to, open_game, open_phone,
  play, post_switch, pull_back, sliders, text_of,
}

with test_tabs

fn drag_background(tab: BrowserTab, by: Point) {
  move_to(tab, point(20.0, 20.0))
  tab.pointer_down()
  move_to(tab, point(20.0, 20.0) + by)
  tab.pointer_up()
}

// Whether any of the guide's white dots lie on the level line from `start`, within 80 pixels.
fn has_dots(tab: BrowserTab, start: Point) -> Bool {
  (area, canvas) = (tab.bounding_box(css("#stage")), tab.bounding_box(css("#picture")))
  from = start + point(area.x - canvas.x, area.y - canvas.y)
  any step in 0..20 {
    tab.color_at(css("#picture"), from.x + F64(step) * 4.0, from.y).b > 240
  }
}

test "a pull to the left sends the ball to the right, once it's let go" {
  tab = open_game()
  ball = ball_pixel(tab)
  pull_back(tab, point(-80.0, 0.0))
  expect has_dots(tab, ball + point(30.0, 0.0)) and not has_dots(tab, ball - point(110.0, 0.0))
  expect text_of(tab, "#putts") == "0"

  // The parcel is about 30° askew, so the ball clips the right face and goes on to the back. Where
  // the pointer falls within a pixel is worth up to a degree.
  expect tab.value("Aim") is "60" | "61"
  tab.pointer_up()
  let_ball_stop(tab)
  expect text_of(tab, "#putts") == "1" and text_of(tab, "#outcome") == "The ball stopped on Back."
}

test "full power is within reach even when the ball is near the top of the window" {
  tab = open_game()
  ring = tab.bounding_box(css(".grip"))
  pull_back(tab, point(0.0, 5.0 - ring.y - ring.height / 2.0))
  expect tab.value("Power") == "100"
}

test "a click on the ball, or a pull that's brought back to it, costs nothing" {
  tab = open_game()
  pull_back(tab, point(5.0, 5.0))
  tab.pointer_up()
  pull_back(tab, point(150.0, 0.0))
  move_to(tab, ball_pixel(tab))
  tab.pointer_up()
  expect text_of(tab, "#putts") == "0"
  expect sliders(tab) == "105° at 25%"
}

test "a key that's pressed during a pull calls it off, and does nothing else" {
  tab = open_game()
  pull_back(tab, point(150.0, 0.0))
  tab.press(each("escape", "space", "n"))
  tab.pointer_up()
  expect text_of(tab, "#putts") == "0" and tab.is_visible("The Small Box")
  expect sliders(tab) == "105° at 25%"
}

test "U during a pull only calls it off, so that it can't go on to putt from an earlier lie" {
  tab = open_game()
  play(tab, 90, 5)
  wait(2s)
  pull_back(tab, point(150.0, 0.0))
  tab.press("u")
  tab.pointer_up()
  expect text_of(tab, "#putts") == "1" and sliders(tab) == "90° at 5%"
}

test "leaving the window during a pull calls it off" {
  tab = open_game()
  pull_back(tab, point(150.0, 0.0))
  tab.hide()
  tab.show()
  tab.pointer_up()
  expect text_of(tab, "#putts") == "0" and tab.value("Aim") == "105"
}

test "a touch that's interrupted, or joined by a second finger, doesn't putt" {
  tab = open_phone(1280, 800)
  ball = ball_pixel(tab)
  tab.finger_down(css("#stage"), ball.x, ball.y)
  tab.finger_move(css("#stage"), ball.x + 120.0, ball.y)
  expect tab.value("Aim") != "105"
  if each(true, false) {
    tab.cancel_touch()
  } else {
    tab.finger_down(css("#stage"), 20.0, 20.0, finger: 2)
    tab.finger_up()
    tab.finger_up(finger: 2)
  }

  expect text_of(tab, "#putts") == "0" and tab.value("Aim") == "105"
}

test "dragging elsewhere turns the parcel, and the next putt brings the ball back into view" {
  tab = open_game()
  drag_background(tab, point(500.0, 0.0))
  wait(2s)
  expect tab.count(css(".grip")) == 0 and text_of(tab, "#putts") == "0"
  play(tab, 0, 1)
  expect tab.count(css(".grip")) == 1
}

test "changing the switch during a pull calls that off, and the switch still shows what's played" {
  tab = open_game()
  pull_back(tab, point(150.0, 0.0))
  tab.press_in(post_switch, "space")
  tab.pointer_up()
  expect text_of(tab, "#putts") == "0" and tab.value("Aim") == "105"
  expect not is_registered(tab) and text_of(tab, "#par") == "2"
}

// Puts a finger on the ball, and slides it straight down to 10 pixels from the screen's edge.
fn pull_down(tab: BrowserTab, height: Int) {
  (ball, area) = (ball_pixel(tab), tab.bounding_box(css("#stage")))
  tab.finger_down(css("#stage"), ball.x, ball.y)
  tab.finger_move(css("#stage"), ball.x, F64(height) - 10.0 - area.y)
}

fn open_registered_phone(parcel: Str, width: Int, height: Int) -> BrowserTab {
  tab = open_phone(width, height)
  flip_switch(tab)
  go_to(tab, parcel)
  wait(200ms)
  tab
}

test "a pull down from the Picture Frame's tee reaches full power, and can be called off" {
  (width, height) = each((568, 320), (844, 340))
  tab = open_registered_phone("The Picture Frame", width, height)
  pull_down(tab, height)
  expect tab.value("Power") == "100"
  ball = ball_pixel(tab)
  tab.finger_move(css("#stage"), ball.x, ball.y + 15.0)
  tab.finger_up()
  expect text_of(tab, "#putts") == "0" and sliders(tab) == "105° at 25%"
}

// The last of these leaves the ball at the frame's lowest corner.
test "a pull down reaches full power after a putt too" {
  (parcel, degrees, power) = each(("The Paperweight", 200, 30), ("The Picture Frame", 100, 17))
  tab = open_registered_phone(parcel, 568, 320)
  play(tab, degrees, power)
  wait(3s)
  pull_down(tab, 320)
  expect tab.value("Power") == "100"
}

test "a finger that wobbles anywhere in the ball's circle doesn't putt, even near the edge" {
  tab = open_registered_phone("The Picture Frame", 568, 320)
  ball = ball_pixel(tab)
  for below in [0.0, 20.0, 28.0] {
    tab.finger_down(css("#stage"), ball.x, ball.y + below)
    tab.finger_move(css("#stage"), ball.x + 2.0, ball.y + below + 5.0)
    tab.finger_up()
    expect text_of(tab, "#putts") == "0" and sliders(tab) == "105° at 25%"
  }
}
