// Whether the page fits its window. Each stage of a round is tried in every window.
import test_tabs { BoundingBox, BrowserTab, css, role, wait }
import ./helpers {
  flip_switch, go_to, open_game, open_phone, open_registered, play_quickly, post_switch,
}
import ./rules/parcels { Post }

with test_tabs

type Extent = (Int, Int)

// The page fits many of these with little to spare.
const windows: List<Extent> = [
  // These are upright phones.
  (320, 788), (360, 764), (390, 760), (390, 764), (390, 800),

  // These are phones on their sides, with each width at which the layout changes.
  (544, 320), (568, 320), (667, 320), (703, 320), (704, 320), (740, 320), (767, 320), (768, 320),
  (800, 320), (703, 375), (800, 380), (932, 430),

  // These are tablets and desktops.
  (704, 607), (704, 624), (1280, 570), (1280, 800),
]

// The lowest window with three columns has no room for a touch screen's larger buttons.
const mouse_windows = windows + [(704, 608)]

fn is_on_screen(box: BoundingBox, size: Extent) -> Bool {
  box.x >= 0.0
    and box.y >= 0.0
    and box.x + box.width <= F64(size.0)
    and box.y + box.height <= F64(size.1)
}

// `needs` are the targets that have to be there at this stage of the round.
fn expect_to_fit(tab: BrowserTab, sizes: [Extent], needs: [Text]) {
  for size in sizes {
    tab.resize(size.0, size.1)
    expect_apart_on_screen(tab, ".masthead > *, .label, #stage, .mat, .controls", size)
    expect_apart_on_screen(tab, ".controls :is(button, input, label, .stepper span)", size)
    for target in needs + [post_switch, css("#strip")] {
      expect is_on_screen(tab.bounding_box(target), size)
    }

    expect_no_overflow(tab, size)
    expect_room_to_play(tab, size)
  }
}

fn expect_apart_on_screen(tab: BrowserTab, selector: Str, size: Extent) {
  parts = tab.bounding_boxes(css(selector))
  for i, part in parts {
    expect is_on_screen(part, size) and not parts[..i].any(other => other.overlaps(part))
  }
}

fn expect_no_overflow(tab: BrowserTab, size: Extent) {
  // The ball is kept clear of the page's edges, so those have to be the window's.
  expect tab.bounding_box(css("main")).height <= F64(size.1)

  buttons = [1, 2, 3].map(number => ".extras button:nth-child({number})")
  for part in ["html", ".label", ".controls", ".extras", "#putt-button"] + buttons {
    expect not tab.overflows_horizontally(css(part))
  }
}

fn expect_room_to_play(tab: BrowserTab, size: Extent) {
  (width, height) = size
  (stage, strip) = (tab.bounding_box(css("#stage")), tab.bounding_box(css("#strip")))
  expect stage.width >= 160.0 and strip.height >= 70.0
  expect stage.height >= if width > height { F64(height) * 0.35 } else { 220.0 }

  // Only the − and + buttons may be under 44 pixels wide.
  expect tab.bounding_boxes(css("#putt-button, .extras button")).all(box => box.width >= 44.0)
  expect tab.bounding_boxes(css(".controls button")).all(box => min(box.width, box.height) >= 24.0)
}

fn play_in(tab: BrowserTab, size: Extent, degrees: Int, power: Int) {
  tab.resize(size.0, size.1)
  play_quickly(tab, degrees, power)
  wait(3s)
}

// The Paperweight has the longest note, the Picture Frame the longest name, and the Wreath the
// longest route.
test "the page fits at the tee, even with the longest labels and a touch screen's buttons" {
  set_time_limit(120s)
  tab = open_phone(568, 320)
  if each(false, true) { flip_switch(tab) }
  go_to(tab, each("The Paperweight", "The Picture Frame", "The Wreath"))
  expect_to_fit(tab, windows, ["Take back", "Start over"])
}

test "the page fits after a putt, with the ball and Putt in view" {
  set_time_limit(120s)
  (parcel, degrees, power, size) = each(
    ("The Small Box", 90, 100, (390, 760)),
    ("The Small Box", 60, 85, (800, 380)),
    ("The Picture Frame", 328, 60, (1280, 800)),
  )

  tab = open_game()
  go_to(tab, parcel)
  play_in(tab, size, degrees, power)
  expect_to_fit(tab, mouse_windows, [css(".grip"), role(:button, "Putt")])
}

test "the page fits partway through a registered round, with all that the next putt needs" {
  set_time_limit(120s)
  is_touched = each(false, true)
  tab = if is_touched { open_phone(390, 800) } else { open_game() }
  flip_switch(tab)
  play_in(tab, if is_touched { (390, 800) } else { (568, 320) }, 90, 17)

  // This is the widest figure between − and +.
  if is_touched { tab.type("Power", "100") }
  expect tab.count(css(".stepper button")) == 4
  buttons = ["Take back", "Start over", "Find the postmark", "Putt"].map(it => role(:button, it))
  sizes = if is_touched { windows } else { mouse_windows }
  expect_to_fit(tab, sizes, buttons + [css("#route"), css(".grip")])
}

test "the page fits after a hole in one, in either kind of post" {
  set_time_limit(120s)
  (post, parcel, degrees, power, size) = each(
    (Post.ordinary, "The Paperweight", 180, 50, (1280, 800)),
    (Post.registered, "The Small Box", 49, 95, (390, 800)),
  )
  tab = if post == :registered { open_registered() } else { open_game() }
  go_to(tab, parcel)
  play_in(tab, size, degrees, power)
  var needs: List<Text> = [css(".receipt p", text: "Hole in one!"), role(:button, "Next parcel")]
  if post == :registered { needs.push(css("#route")) }
  expect_to_fit(tab, mouse_windows, needs)
}
