import test_tabs { BrowserTab, TestColor, css, wait }
import ./helpers {
  flip_switch, go_to, let_ball_stop, open_game, open_registered, parcel_name, play, play_quickly,
  strike, turn_after,
}
import ./rules/ball { Spot }
import ./rules/geometry { Point, point }
import ./rules/parcels { parcel_named }
import ./rules/round { Aim }
import ./rules/solid { Solid }
import ./scene/camera
import ./scene/lens { Turn }
import ./scene/sight { radius_of }

with test_tabs

// The middle of an element, in the canvas's pixels.
fn middle_of(tab: BrowserTab, selector: Str) -> Point {
  (box, canvas) = (tab.bounding_box(css(selector)), tab.bounding_box(css("#picture")))
  point(box.x + box.width / 2.0 - canvas.x, box.y + box.height / 2.0 - canvas.y)
}

fn color_at(tab: BrowserTab, at: Point) -> TestColor { tab.color_at(css("#picture"), at.x, at.y) }

// The color at a place on a strip that's `extent` in size, and as tall as the mat allows. `x` goes
// from the strip's left end, and `y` up from its middle.
fn strip_color(tab: BrowserTab, extent: Point, x: F64, y: F64) -> TestColor {
  scale = tab.bounding_box(css("#strip")).height / extent.y
  color_at(tab, middle_of(tab, "#strip") + point(x - extent.x / 2.0, -y) * scale)
}

fn is_ink(color: TestColor) -> Bool { color.a == 255 and color.r < 130 and color.b > color.r + 30 }

fn is_stamp(color: TestColor) -> Bool { color.r > 200 and color.g < 70 }

// The trail's white border takes a warm tint from the paper, and the ball doesn't.
fn is_ball(color: TestColor) -> Bool { color.r > 200 and color.b > color.r }

test "the strip shows a straight line from the tee to the stamp" {
  tab = open_game()
  play(tab, 90, 40)
  wait(3s)

  // The three faces are 1.7, 1.5 and 1.7 long. The tee is 0.65 along, and the stamp 3.85.
  extent = point(4.9, 1.7)
  inked = [0.3, 1.0, 2.4, 3.4, 4.6].map(x => is_ink(strip_color(tab, extent, x, 0.2)))
  expect inked == [false, true, true, true, false]
  expect not is_ink(strip_color(tab, extent, 2.4, -0.2))
  stamped = [3.55, 3.73, 3.97, 4.15].map(x => is_stamp(strip_color(tab, extent, x, 0.0)))
  expect stamped == [false, true, true, false]
}

test "Take back brings back the strip of the putt before at once, and at the tee there's none" {
  tab = open_game()
  play_quickly(tab, 90, 20)
  strike(tab, 90, 30)
  wait(500ms)

  // The two faces are 1.7 and 1.5 long. The tee is 0.65 along, and the ball stopped at 2.65.
  extent = point(3.2, 1.7)
  tab.click("Take back")
  inked = [0.3, 1.0, 2.4, 3.0].map(x => is_ink(strip_color(tab, extent, x, 0.2)))
  expect inked == [false, true, true, false]
  tab.click("Take back")
  wait(3s)
  expect strip_color(tab, extent, 1.0, 0.2).a == 0
}

test "tape and string are drawn where the ball meets them" {
  tab = open_game()
  go_to(tab, "The Chocolate")
  play(tab, 0, 2)
  wait(3s)

  // The chocolate is 3 long and dark brown. Its tape is from 1.29 to 1.71, and its string at 2.05.
  extent = point(3.0, 1.05 * 3.0.sqrt())
  pale =
    [0.95, 1.22, 1.36, 1.66, 1.8, 2.05, 2.2].map(x => strip_color(tab, extent, x, -0.1).r > 170)
  expect pale == [false, false, true, true, false, true, false]
}

test "the parcel turns to keep the rolling ball near the middle of the stage" {
  tab = open_game()
  strike(tab, 0, 70)

  // This starts and ends on the top. By now the ball is about halfway across the bottom.
  wait(1100ms)
  expect tab.attribute(css("#stage"), "aria-label")
    == "The Small Box. The ball is on Bottom, and the stamp on Bottom."
  middle = middle_of(tab, "#stage")
  expect any step in 0..17 * 17 {
    is_ball(color_at(tab, middle + point(F64(step % 17 - 8), F64(step / 17 - 8)) * 10.0))
  }
}

test "the trail on the parcel leads back from the ball to the tee" {
  tab = open_game()
  play(tab, 0, 6)
  wait(3s)

  // That aim goes up the screen and a little to the right.
  ball = middle_of(tab, ".grip")
  expect any x in -40..0 { is_ink(color_at(tab, ball + point(F64(x), 30.0))) }
  expect not (any x in -40..40 { is_ink(color_at(tab, ball + point(F64(x), -30.0))) })
}

test "the picture stays sharp when the window moves to a finer screen, and back" {
  tab = open_game()
  for (pixel_ratio, width) in [(2.0, "2560"), (1.5, "1920"), (1.0, "1280")] {
    tab.resize(1280, 800, pixel_ratio: pixel_ratio)
    wait(500ms)
    expect tab.attribute(css("#picture"), "width") == width
  }
}

fn is_next_ring(color: TestColor) -> Bool { (color.r, color.g, color.b) == (255, 225, 77) }

fn is_inked_ring(color: TestColor) -> Bool { (color.r, color.g, color.b) == (74, 29, 150) }

// How many of 121 places near the middle of the stage have this color.
fn count_on_stage(tab: BrowserTab, has_color: fn(TestColor) -> Bool) -> Int {
  middle = middle_of(tab, "#stage")
  List
    .filled_by(121, i => middle + point(F64(i % 11 - 5), F64(i / 11 - 5)) * 12.0)
    .count(at => has_color(color_at(tab, at)))
}

// The ball gets to this ring after 1.7 seconds, and stops in it.
test "the next ring is yellow until the ball reaches it, and then it's inked" {
  set_time_limit(120s)
  tab = open_registered()
  strike(tab, 90, 17)
  for is_replay in [false, true] {
    if is_replay { tab.click("Replay") }
    wait(1500ms)
    yellow = count_on_stage(tab, is_next_ring)
    expect yellow >= 10 and count_on_stage(tab, is_inked_ring) < 20
    wait(400ms)
    expect tab.is_visible("Skip ahead")
    expect count_on_stage(tab, is_next_ring) == 0 and count_on_stage(tab, is_inked_ring) >= 20
    let_ball_stop(tab)
  }
}

test "Find the postmark turns to the next one, and is Find the stamp once all are collected" {
  tab = open_registered()
  play_quickly(tab, 270, 100)
  wait(2s)
  expect count_on_stage(tab, is_next_ring) == 0
  tab.click("Find the postmark")
  wait(2s)
  expect count_on_stage(tab, is_next_ring) >= 10 and tab.is_visible("Find the ball")
  tab.click("Start over")
  strike(tab, 49, 90)
  wait(1s)
  expect tab.is_visible("Find the postmark")
  let_ball_stop(tab)
  expect tab.is_visible("Find the stamp")
}

fn lens_of(tab: BrowserTab, solid: Solid, turn: Turn) -> Lens {
  stage = tab.bounding_box(css("#stage"))
  scale = min(stage.width, stage.height) / 2.0 / radius_of(solid)
  Lens { turn, center: middle_of(tab, "#stage"), scale }
}

fn color_on(tab: BrowserTab, solid: Solid, lens: Lens, spot: Spot) -> TestColor {
  color_at(tab, lens.pixel_of(solid.faces[spot.face].frame.in_space(spot.at)))
}

// The color near the side of each of the open parcel's rings, as that is first seen.
fn opening_ring_colors(tab: BrowserTab) -> List<TestColor> {
  wait(200ms)
  parcel = parcel_named(parcel_name(tab))
  solid = parcel.course.solid
  lens = lens_of(tab, solid, camera.opening(solid, parcel.tee))
  parcel.route.map(ring => color_on(tab, solid, lens, Spot {
    ..ring,
    at: ring.at + point(0.0, 0.17),
  }))
}

// The Wreath's first and third rings start out hidden, and its second is in sight.
test "a hidden ring shows through the parcel only if it's next" {
  tab = open_game()
  go_to(tab, "The Wreath")
  plain = opening_ring_colors(tab)
  flip_switch(tab)
  registered = opening_ring_colors(tab)
  expect registered[0].g > plain[0].g + 25 and not is_next_ring(registered[0])
  expect registered[1] != plain[1] and not is_next_ring(registered[1])
  expect registered[2] == plain[2]
}

// This is Top, Left, Bottom, Right, Top and Left, which are 1.7 and 1.5 long by turns.
test "the strip has a ring on every panel of its face, inked only where this putt collected it" {
  tab = open_registered()
  play_quickly(tab, 270, 100)
  wait(3s)
  expect rings_along(tab, 9.6, [2.45, 5.65, 8.85]) == ["plain", "inked", "plain"]

  // This goes on through Left, Bottom and Right, whose ring has been collected already.
  play_quickly(tab, 180, 70)
  wait(3s)
  expect rings_along(tab, 6.4, [0.75, 3.95]) == ["plain", "plain"]
  flip_switch(tab)
  play_quickly(tab, 270, 100)
  wait(3s)
  expect rings_along(tab, 9.6, [2.45, 5.65, 8.85]) == ["none", "none", "none"]
}

// What's at each of these places on the middle line of a straight strip of the Small Box's. It's
// read a little above that line, clear of the ring's name and the trail.
fn rings_along(tab: BrowserTab, length: F64, places: [F64]) -> List<Text> {
  places.map(x => {
    color = strip_color(tab, point(length, 1.7), x, 0.175)
    if is_inked_ring(color) { "inked" } else if color.b > 140 { "plain" } else { "none" }
  })
}

test "the grip's circle is on the canvas, under the captions, once the strip has peeled off" {
  tab = open_game()
  play(tab, 90, 2)
  for is_drawn in [false, true] {
    expect (color_at(tab, middle_of(tab, ".grip") + point(0.0, 33.0)).b > 160) == is_drawn
    wait(3s)
  }
}

// The right half of the stamp's caption is over the table, where the canvas is otherwise clear.
test "both captions are dark on a pale ground, even where one hangs off the parcel" {
  set_time_limit(120s)
  tab = open_registered()
  tab.resize(1280, 800)
  play(tab, 90, 17)
  wait(4s)
  stage = middle_of(tab, "#stage")
  (ring, stamp) = (stage + point(-60.0, 143.0), stage + point(107.0, 123.0))
  expect color_at(tab, stamp + point(14.0, 20.0)).a == 0

  // These lines are "stamp," and each "behind". "P2," is too short to fill one.
  for line in [stamp + point(0.0, -5.0), stamp + point(0.0, 7.0), ring + point(0.0, 7.0)] {
    for start in [-22.0, 0.0] {
      row = List.filled_by(22, x => color_at(tab, line + point(start + F64(x), 0.0)))
      expect row.count(color => color.a == 255 and color.r < 90) >= 2
      expect row.count(color => color.a == 255 and color.b > 190) >= 2
    }
  }
}

// A caption is dark ink on a cream halo, and each blend of those two has much the same warmth.
fn is_caption(color: TestColor) -> Bool {
  color.a == 255 and 17 <= color.r - color.b <= 29 and 6 <= color.r - color.g <= 12
}

test "a caption leaves the aim's dots in view, and most of the ring or stamp that it names" {
  set_time_limit(120s)
  (width, height) = each((568, 320), (390, 800), (800, 380), (1280, 800))
  parcel = parcel_named("The Small Box")
  solid = parcel.course.solid
  var round = parcel.round_by(:registered)
  shot =
    round.putt(Aim { degrees: 90, power: 17 })?.shot else panic("the round has only just begun")
  tab = open_registered()
  tab.resize(width, height)
  play(tab, 90, 17)
  wait(4s)
  lens = lens_of(tab, solid, turn_after(parcel, shot))
  for degrees in [180, 160, 200, 240, 270, 300] {
    tab.type("Aim", "{degrees}")

    // These are the dots on the ball's own face.
    leg = round.preview(Aim { degrees, power: 17 }).legs[0]
    for distance in List.filled_by(12, i => 0.15 + F64(i) * 0.11).filter(it => it < leg.length) {
      color = color_on(tab, solid, lens, Spot { ..round.lie, at: leg.start.ahead(distance) })
      expect color.b > 140 and not is_caption(color)
    }

    for spot in [parcel.route[1], parcel.course.stamp] {
      patch = List.filled_by(16, i => point(F64(i % 4) - 1.5, F64(i / 4) - 1.5) * 0.11)
      colors = patch.map(step => color_on(tab, solid, lens, Spot { ..spot, at: spot.at + step }))
      expect colors.count(color => is_caption(color)) < 8
    }
  }
}
