// A lesson on a phone, which has to be in view all at once.
import test_tabs { BoundingBox, BrowserTab, css, open_blank_tab, wait }
import ./player { Ear, answer, await_turn, headline }
import ./sound/speaker { Speaker }

with test_tabs, Speaker = Ear {}

fn open_on(width: Int, height: Int, notebook: Str) -> BrowserTab {
  tab = open_blank_tab()
  tab.resize(width, height)
  tab.store(:local, "notebook", notebook)
  tab.set_frame_rate(4)
  tab.visit("/")
  tab
}

fn holds(outer: BoundingBox, inner: BoundingBox) -> Bool {
  outer.x <= inner.x
    and outer.y <= inner.y
    and inner.x + inner.width <= outer.x + outer.width
    and inner.y + inner.height <= outer.y + outer.height
}

fn expect_in_view(tab: BrowserTab, width: Int, height: Int) {
  expect tab.bounding_box(css(".page")).y == 0.0
  window = BoundingBox { x: 0.0, y: 0.0, width: F64(width), height: F64(height) }
  for part in [".her-speed", ".choices button", ".teacher", ".speech", ".sheet", "#pad"] {
    for box in tab.bounding_boxes(css(part)) { expect holds(window, box) }
  }
}

test "a short phone opens at the top, and has the whole lesson in view at every step" {
  set_time_limit(120s)
  (width, height) = each((844, 390), (667, 375), (375, 553), (360, 560), (320, 568))
  tab = open_on(width, height, "\{}")
  expect_in_view(tab, width, height)
  tab.press("space")
  await_turn(tab)
  expect_in_view(tab, width, height)
  answer(tab, [0, 640, 1920, 2560])
  expect_in_view(tab, width, height)
  tab.click("Walk")
  expect_in_view(tab, width, height)

  tab.store(:local, "notebook", `{"bananas":4}`)
  tab.click("Play a duet")
  wait(8s)
  expect headline(tab) == "You!"
  expect_in_view(tab, width, height)
}
