import test_tabs { BrowserTab, css, wait }
import ./notebooks { saved }
import ./player { Ear, answer, next_phrase, open_with, thumps_since }
import ./rules/samples { dropped_lar }
import ./sound/speaker { Speaker }

with test_tabs, Speaker = Ear {}

test "the longest phrase and the big button fit a phone and a laptop" {
  set_time_limit(120s)
  tab = open_with(saved(bananas: 16))
  tab.press("space")
  for (width, height) in [(360, 680), (820, 1000), (1280, 650)] {
    tab.resize(width, height)
    pad = tab.bounding_box(css("#pad"))
    expect not tab.overflows_horizontally(css("html")) and pad.y + pad.height <= F64(height)
  }
}

test "a duet's dot is on the line at the moment that it's due" {
  set_time_limit(120s)
  (notebook, pulse): (Text, Duration) =
    each((saved(bananas: 4), 320ms), (saved(bananas: 4, speed: :stroll), 480ms))
  tab = open_with(notebook)
  tab.set_frame_rate(25)
  tab.press_in("Play a duet", "enter")
  wait(pulse * 24)
  (dot, line) = (tab.bounding_boxes(css(".yours .beat"))[0], tab.bounding_box(css(".lane .line")))
  expect ((dot.x + dot.width / 2.0) - (line.x + line.width / 2.0)).abs() < 8.0
}

test "the choice and her speed show without scrolling, on any phone" {
  set_time_limit(120s)
  tab = open_with(saved(choice: :walk, speed: :stroll))
  for (width, height) in [(320, 568), (360, 680), (667, 375), (844, 390)] {
    tab.resize(width, height)
    boxes = tab.bounding_boxes(css(".her-speed, .choices button"))
    expect boxes.size == 4 and not tab.overflows_horizontally(css("html"))
    for box in boxes {
      expect box.height > 0.0 and box.y + box.height <= F64(height)
    }
  }
}

fn bottom(tab: BrowserTab, selector: Str) -> F64 {
  box = tab.bounding_box(css(selector))
  box.y + box.height
}

test "her longest praise isn't cut off, with a duet, a slip crossed off and a change of speed" {
  set_time_limit(120s)
  tab = open_with(saved(bananas: 11, slips: [dropped_lar], speed: :stroll, rights: 2))
  tab.set_frame_rate(4)
  next_phrase(tab)
  answer(tab, thumps_since(0))
  expect tab.count(css(".speech p")) == 3
  for (width, height) in [
    (320, 568), (360, 680), (568, 320), (641, 360), (667, 375), (844, 390), (1040, 600),
    (1050, 600), (1280, 600),
  ] {
    tab.resize(width, height)
    expect bottom(tab, ".speech") <= bottom(tab, ".stage")
  }
}

test "the notebook fits a laptop, with what's crossed off and a long cure" {
  set_time_limit(120s)
  tab = open_with(saved(worry: dropped_lar))
  for height in [624, 650, 721] {
    tab.resize(1280, height)
    expect bottom(tab, "aside section:last-child") <= bottom(tab, ".lesson") + 1.0
  }
}
