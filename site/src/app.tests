import test_tabs { css, open_tab, wait }

with test_tabs

test "the page opens on a brown paper parcel" {
  tab = open_tab("/")
  wait(100ms)
  canvas = tab.bounding_box(css("#picture"))
  paper = tab.color_at(css("#picture"), canvas.width / 2.0, canvas.height / 2.0)
  expect paper.a == 255 and paper.r > paper.g > paper.b
  expect tab.color_at(css("#picture"), 5.0, 5.0).a == 0
}
