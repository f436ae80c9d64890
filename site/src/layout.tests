import test_tabs { css, wait }
import ./player { Ear, open_with }
import ./sound/speaker { Speaker }

with test_tabs, Speaker = Ear {}

test "the longest phrase and the big button fit a phone and a laptop" {
  set_time_limit(120s)
  tab = open_with(`{"bananas":16}`)
  tab.press("space")
  for (width, height) in [(360, 680), (820, 1000), (1280, 650)] {
    tab.resize(width, height)
    pad = tab.bounding_box(css("#pad"))
    expect not tab.overflows_horizontally(css("html")) and pad.y + pad.height <= F64(height)
  }
}

test "a duet's dot is on the line at the moment that it's due" {
  set_time_limit(120s)
  (notebook, pulse): (Text, Duration) =
    each((`{"bananas":4}`, 320ms), (`{"bananas":4,"pacing":{"speed":"stroll"}}`, 480ms))
  tab = open_with(notebook)
  tab.set_frame_rate(25)
  tab.press_in("Play a duet", "enter")
  wait(pulse * 24)
  (dot, line) = (tab.bounding_boxes(css(".yours .beat"))[0], tab.bounding_box(css(".lane .line")))
  expect ((dot.x + dot.width / 2.0) - (line.x + line.width / 2.0)).abs() < 8.0
}

test "the choice and her speed show without scrolling, on any phone" {
  set_time_limit(120s)
  tab = open_with(`{"pacing":{"choice":"walk","speed":"stroll"}}`)
  for (width, height) in [(320, 568), (360, 680), (667, 375), (844, 390)] {
    tab.resize(width, height)
    boxes = tab.bounding_boxes(css(".her-speed, .choices button"))
    expect boxes.size == 4 and not tab.overflows_horizontally(css("html"))
    for box in boxes {
      expect box.height > 0.0 and box.y + box.height <= F64(height)
    }
  }
}
