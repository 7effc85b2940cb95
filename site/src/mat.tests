import test_tabs { BrowserTab, css, wait }
import ./helpers {
  faces, go_to, let_ball_stop, open_game, open_registered, play, play_quickly, strike, text_of,
}

with test_tabs

// Looks along the mat from left to right, a little off its middle line, and names each stretch of
// color that it meets. Anything that isn't paper, stamp or bare mat is passed over.
fn colors_along(tab: BrowserTab, rise: F64) -> List<Text> {
  (area, canvas) = (tab.bounding_box(css("#strip")), tab.bounding_box(css("#picture")))
  var colors = List<Text>()
  for step in 0..100 {
    x = area.x - canvas.x + area.width * (F64(step) + 0.5) / 100.0
    color = tab.color_at(css("#picture"), x, area.y - canvas.y + area.height * (0.5 - rise))
    name = match (color.r, color.g) {
      (0, 0) => "mat"
      (195..=225, 35..=60) => "stamp"
      (195..=225, 150..=175) | (130..=175, 195..=225) => "paper"
      else => continue
    }

    if colors.last() != name { colors.push(name) }
  }

  colors
}

test "the list has each face crossed, in order and with repeats, once the ball has stopped" {
  tab = open_game()
  expect faces(tab) == ""

  // A lap is 6.4, and this passes beside the stamp.
  play(tab, 270, 4)
  expect faces(tab) == "Top"
  strike(tab, 0, 100)
  wait(1s)
  expect faces(tab) == ""
  let_ball_stop(tab)
  expect faces(tab) == "Top|Back|Bottom|Front|Top|Back|Bottom"
}

test "the strip is drawn on the mat, with the stamp only if its face was crossed" {
  tab = open_game()
  expect colors_along(tab, 0.05) == ["mat"]
  play(tab, 90, 20)
  wait(3s)
  expect faces(tab) == "Top|Right"
  expect colors_along(tab, 0.05) == ["mat", "paper", "mat"]
  play(tab, 180, 50)
  wait(3s)
  expect faces(tab) == "Right|Bottom|Left"
  expect colors_along(tab, -0.07) == ["mat", "paper", "stamp", "paper", "mat"]
}

test "with reduced motion, the strip is laid out without flying there" {
  tab = open_game()
  tab.set_reduced_motion(true)
  play(tab, 90, 20)
  wait(200ms)
  expect colors_along(tab, 0.05) == ["mat", "paper", "mat"]
}

test "when string sends the ball back, the strip is cut and the face is drawn again" {
  tab = open_game()
  go_to(tab, "The Tea Packet")

  // The tea packet's string is a little way up each side, and this is too soft to hop it.
  play(tab, 180, 30)
  wait(3s)
  expect faces(tab) == "Base|Side B|Base"
  expect text_of(tab, "#outcome") == "The ball bounced off string, and stopped on Base."
  expect colors_along(tab, 0.2) == ["mat", "paper", "mat", "paper", "mat"]
}

// Presses a key until the condition holds, and says whether it came to.
fn press_until(tab: BrowserTab, key: Str, condition: fn() -> Bool) -> Bool {
  for _ in 0..60 {
    tab.press(key)
    wait(100ms)
    if condition() { return true }
  }

  false
}

fn is_in_view(tab: BrowserTab, item: Str) -> Bool {
  (name, list) = (tab.bounding_box(css("#faces {item}")), tab.bounding_box(css("#faces ol")))
  name.x > list.x - 1.0 and name.x + name.width < list.x + list.width + 1.0
}

test "in any window, the keyboard alone can read a list of faces from end to end" {
  set_time_limit(120s)
  tab = open_game()
  tab.resize(each(360, 800, 1280), 700)
  go_to(tab, "The Picture Frame")
  play_quickly(tab, 20, 100)
  aim = tab.value("Aim")
  expect tab.count(css("li")) == 12
  expect press_until(tab, "tab", () => tab.is_focused(css("ol")))
  expect press_until(tab, "right", () => is_in_view(tab, "li:last-child"))
  expect press_until(tab, "left", () => is_in_view(tab, "li:first-child"))
  expect tab.value("Aim") == aim
}

test "on a phone, a list that's cut short says how many faces it has, and where the rest are" {
  (parcel, degrees, power, count) =
    each(("The Small Box", 60, 85, 8), ("The Picture Frame", 3, 99, 18))
  tab = open_game()
  tab.resize(390, 800)
  go_to(tab, parcel)
  play_quickly(tab, degrees, power)
  expect tab.count(css("li")) == count and not is_in_view(tab, "li:last-child")
  expect tab.is_visible("{count} faces →")
}

// Some of the list is hidden only if it's longer than a line of the footer. Then the count is in
// view, with an arrow to each side that has more.
fn judge_list(tab: BrowserTab) {
  wait(200ms)
  (names, footer) = (tab.bounding_boxes(css("#faces li")), tab.bounding_box(css("footer")))
  left = if is_in_view(tab, "li:first-child") { "" } else { "← " }
  right = if is_in_view(tab, "li:last-child") { "" } else { " →" }
  if left == "" and right == "" {
    expect tab.count(css("#more")) == 0
    return
  }

  (first, last) = (names[0], names[names.size - 1])
  expect last.x + last.width - first.x > tab.bounding_box(css("footer > :first-child")).width
  expect last.x + last.width - first.x > footer.width - 130.0
  expect text_of(tab, "#more") == "{left}{names.size} faces{right}"
  more = tab.bounding_box(css("#more"))
  expect footer.x <= more.x and more.x + more.width <= footer.x + footer.width
  for other in ["#faces ol", "#outcome", ".mat button"] {
    expect not more.overlaps(tab.bounding_box(css(other)))
  }
}

test "in any window and however it's scrolled, the list is whole or says what's hidden" {
  set_time_limit(120s)
  (parcel, degrees, power) =
    each(("The Small Box", 90, 70), ("The Small Box", 60, 85), ("The Picture Frame", 3, 99))
  tab = open_game()
  go_to(tab, parcel)
  play_quickly(tab, degrees, power)
  for width in [1280, 320, 390, 520, 560, 720, 800] {
    tab.resize(width, 700)
    judge_list(tab)
    for pixels in [40.0, 3000.0, -3000.0] {
      tab.scroll_by(css("ol"), pixels, 0.0)
      judge_list(tab)
    }
  }
}

test "the count of faces isn't given away during a roll, and is of the latest putt" {
  tab = open_game()
  tab.resize(390, 800)
  play_quickly(tab, 60, 85)
  tab.scroll_by(css("ol"), 3000.0, 0.0)
  tab.click("Replay")
  expect tab.count(css("#more")) == 0
  tab.press("r")
  play_quickly(tab, 0, 100)
  expect text_of(tab, "#more") == "7 faces →"
  tab.press("r")
  play_quickly(tab, 90, 20)
  expect tab.count(css("#more")) == 0
}

test "the list that Take back brings back starts at its first face" {
  tab = open_game()
  tab.resize(390, 800)
  play_quickly(tab, 0, 100)
  play_quickly(tab, 60, 100)
  tab.scroll_by(css("ol"), 3000.0, 0.0)
  expect text_of(tab, "#more").starts_with("←")
  tab.click("Take back")
  wait(200ms)
  expect text_of(tab, "#more") == "7 faces →"
}

fn judge_footer(tab: BrowserTab) {
  footer = tab.bounding_box(css("footer"))
  for box in tab.bounding_boxes(css("footer > *")) {
    expect footer.y <= box.y and box.y + box.height <= footer.y + footer.height
  }
}

test "in any window, the list and the longest of messages fit in the mat's footer" {
  set_time_limit(120s)
  tab = open_game()
  go_to(tab, "The Picture Frame")
  play(tab, 328, 60)
  expect text_of(tab, "#outcome") == "The ball slid off the stamp, and stopped on Under right."
  for width in [320, 360, 390, 704, 1280] {
    tab.resize(width, 700)
    judge_footer(tab)
  }
}

test "the list marks just the stays on which the latest putt collected a postmark" {
  set_time_limit(120s)
  tab = open_registered()
  strike(tab, 49, 95)
  wait(3s)
  expect tab.count(css("#faces .postmark")) == 0
  let_ball_stop(tab)
  expect faces(tab) == "Top|Back|RightP1|Bottom|FrontP2|Top|LeftP3|Back|Bottom"
  expect tab.attribute(css("#faces li:nth-child(5) span"), "aria-label") == "collected postmark 2"
  tab.click("Start over")
  play_quickly(tab, 270, 100)
  expect faces(tab) == "Top|Left|Bottom|RightP1|Top|Left"
  tab.click("Start over")
  for (degrees, power, listed) in [
    (90, 35, "Top|RightP1|Bottom"),
    (0, 5, "Bottom"),
    (40, 55, "Bottom|Right|FrontP2|Top|LeftP3"),
    (0, 60, "Left|Top|Right|Bottom"),
  ] {
    play_quickly(tab, degrees, power)
    expect faces(tab) == listed
  }
}

test "on a phone, a marked list and the message about the next postmark fit in the mat's footer" {
  tab = open_registered()
  go_to(tab, "The Picture Frame")
  play_quickly(tab, 69, 70)
  expect text_of(tab, "#outcome") == "It's on the stamp, but postmark 2, on Inner right, is next."
  for (width, height) in [(320, 700), (390, 800), (568, 320), (704, 700)] {
    tab.resize(width, height)
    judge_list(tab)
    judge_footer(tab)
  }
}
