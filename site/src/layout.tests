// What fits in windows of each size. On a phone, the whole lesson has to be in view at once.
import random
import test_tabs { BoundingBox, BrowserTab, becomes_true, css, open_blank_tab, wait }
import ./notebooks { saved }
import ./player { Ear, answer, await_turn, headline, next_phrase, open_with, thumps_since }
import ./rules/samples { dropped_lar }
import ./sound/speaker { Speaker }

with test_tabs, Speaker = Ear {}

fn open_on(width: Int, height: Int, notebook: Str) -> BrowserTab {
  tab = open_blank_tab()
  tab.resize(width, height)
  tab.store(:local, "notebook", notebook)
  tab.set_frame_rate(4)
  tab.visit("/")
  tab
}

fn holds(outer: BoundingBox, inner: BoundingBox) -> Bool {
  outer.x <= inner.x
    and outer.y <= inner.y
    and inner.x + inner.width <= outer.x + outer.width
    and inner.y + inner.height <= outer.y + outer.height
}

fn expect_in_view(tab: BrowserTab, width: Int, height: Int) {
  expect tab.bounding_box(css(".page")).y == 0.0
  window = BoundingBox { x: 0.0, y: 0.0, width: F64(width), height: F64(height) }
  parts = tab.bounding_boxes(css(".her-speed, .choices button, .teacher, .speech, .sheet, #pad"))
  expect parts.size == 8 and not tab.overflows_horizontally(css("html"))
  for i, part in parts {
    expect holds(window, part) and not parts[..i].any(other => other.overlaps(part))
  }

  // None of them has been made to fit by being cut off, or too small to see or to press.
  expect_holding(tab, ".stage", ".speech, .teacher")
  expect_holding(tab, ".speech", ".speech > *")
  expect_holding(tab, "#pad", "#pad span")
  expect tab.bounding_box(css(".teacher")).height >= 72.0
  expect tab.bounding_box(css("#pad")).height >= 56.0
  expect tab.bounding_boxes(css(".choices button")).all(box => box.height >= 30.0)

  // A duet's score runs off both sides.
  sheet = tab.bounding_box(css(".sheet"))
  for mark in tab.bounding_boxes(css(".sheet :is(i, span, li)")) {
    expect sheet.y <= mark.y and mark.y + mark.height <= sheet.y + sheet.height
  }
}

fn expect_holding(tab: BrowserTab, outer: Str, inner: Str) {
  frame = tab.bounding_box(css(outer))
  for box in tab.bounding_boxes(css(inner)) { expect holds(frame, box) }
}

fn bottom(tab: BrowserTab, selector: Str) -> F64 {
  box = tab.bounding_box(css(selector))
  box.y + box.height
}

test "a short phone opens at the top, and has the whole lesson in view at every step" {
  set_time_limit(120s)
  (width, height) = each((844, 390), (667, 375), (375, 553), (360, 560), (320, 568))
  tab = open_on(width, height, saved())
  expect_in_view(tab, width, height)
  tab.press("space")
  await_turn(tab)
  expect_in_view(tab, width, height)
  answer(tab, [0, 640, 1920, 2560])
  expect_in_view(tab, width, height)
  tab.click("Walk")
  expect_in_view(tab, width, height)

  tab.store(:local, "notebook", saved(bananas: 4))
  tab.click("Play a duet")
  wait(8s)
  expect headline(tab) == "You!"
  expect_in_view(tab, width, height)
}

// The smallest size of each kind, and then others from there up to the largest phone.
fn expect_in_view_on_any_phone(tab: BrowserTab) {
  var rng = random.new(7)
  upright = List.filled_by(14, _ => (rng.between(320, 480), rng.between(553, 950)))
  sideways = List.filled_by(8, _ => (rng.between(640, 1000), rng.between(360, 480)))
  for (width, height) in [(320, 553), (640, 360), (667, 375)] + upright + sideways {
    tab.resize(width, height)
    expect_in_view(tab, width, height)
  }
}

test "any phone has her greeting in view" {
  set_time_limit(120s)
  expect_in_view_on_any_phone(open_on(320, 553, saved()))
}

test "any phone has her longest praise in view, and no short window cuts it off" {
  set_time_limit(120s)
  tab = open_on(320, 553, saved(bananas: 11, slips: [dropped_lar], speed: :stroll, rights: 2))
  next_phrase(tab)
  answer(tab, thumps_since(0))

  // She offers a duet, crosses off a slip and changes her speed.
  expect tab.count(css(".speech p")) == 3
  expect_in_view_on_any_phone(tab)
  for (width, height) in [
    (320, 568), (360, 680), (568, 320), (641, 360), (667, 375), (844, 390), (1040, 600),
    (1050, 600), (1280, 600),
  ] {
    tab.resize(width, height)
    expect bottom(tab, ".speech") <= bottom(tab, ".stage")
  }
}

test "any phone has her verdict on the longest phrase in view, with a change of speed" {
  set_time_limit(120s)
  tab = open_on(320, 553, saved(bananas: 16, slips: [dropped_lar], wrongs: 1))
  next_phrase(tab)
  answer(tab, thumps_since(0).filter(time => time != 2240))
  expect tab.count(css(".band")) == 4 and tab.count(css(".about-speed")) == 1
  expect_in_view_on_any_phone(tab)
}

test "any phone has the longest duet in view, and then its summary" {
  set_time_limit(120s)
  tab = open_on(320, 553, saved(bananas: 16))
  tab.set_frame_rate(1)
  tab.click("Play a duet")
  expect_in_view_on_any_phone(tab)
  expect becomes_true(2m, () => tab.count(css(".recap li")) == 8)
  expect_in_view_on_any_phone(tab)
}

test "the longest phrase and the big button fit a phone and a laptop" {
  set_time_limit(120s)
  tab = open_with(saved(bananas: 16))
  tab.press("space")
  for (width, height) in [(360, 680), (820, 1000), (1280, 650)] {
    tab.resize(width, height)
    pad = tab.bounding_box(css("#pad"))
    expect not tab.overflows_horizontally(css("html")) and pad.y + pad.height <= F64(height)
  }
}

test "the choice and her speed show without scrolling, on any phone" {
  set_time_limit(120s)
  tab = open_with(saved(choice: :walk, speed: :stroll))
  for (width, height) in [(320, 568), (360, 680), (667, 375), (844, 390)] {
    tab.resize(width, height)
    boxes = tab.bounding_boxes(css(".her-speed, .choices button"))
    expect boxes.size == 4 and not tab.overflows_horizontally(css("html"))
    for box in boxes {
      expect box.height > 0.0 and box.y + box.height <= F64(height)
    }
  }
}

test "the notebook fits a laptop, with what's crossed off and a long cure" {
  set_time_limit(120s)
  tab = open_with(saved(worry: dropped_lar))
  for height in [624, 650, 721] {
    tab.resize(1280, height)
    expect bottom(tab, "aside section:last-child") <= bottom(tab, ".lesson") + 1.0
  }
}

test "a window that's too small for the lesson opens at the top too, and no choice scrolls it" {
  set_time_limit(120s)
  (width, height) = each((480, 200), (300, 320), (1280, 400))
  tab = open_on(width, height, saved())
  expect tab.bounding_box(css(".page")).y == 0.0 and tab.is_focused(css("#pad"))
  tab.click("Walk")
  expect tab.bounding_box(css(".page")).y == 0.0 and tab.is_focused(css("#pad"))
  tab.click("Start over")
  tab.press("escape")
  wait(1s)
  expect tab.bounding_box(css(".page")).y == 0.0 and tab.is_focused(css("#pad"))
}

test "a page that was scrolled down opens at the top again" {
  set_time_limit(120s)
  tab = open_on(844, 390, saved())
  tab.scroll_by(css(".sheet"), 0.0, 300.0)
  wait(1s)
  expect tab.bounding_box(css(".page")).y < 0.0
  tab.reload()
  wait(1s)
  expect tab.bounding_box(css(".page")).y == 0.0
}
