// What the score shows of her phrase and of an answer.
import test_tabs { BrowserTab, css, wait }
import ./notebooks { saved }
import ./player { Ear, answer, drum, headline, turn_with }
import ./rules/slip { Slip }
import ./sound/speaker { Speaker }

with test_tabs, Speaker = Ear {}

// The cure for this is NAP shh BIG APE NAP shh HOO!, whose beats are at slots 0 4 6 8 12.
fn nap_turn() -> BrowserTab {
  turn_with(saved(bananas: 4, worry: Slip { fault: :rest_cut_short, figure: :nap, step: 2 }))
}

// The slot above which each match is drawn, measured against her own first and last beats.
fn slots(tab: BrowserTab, selector: Str) -> List<F64> {
  hers = centers(tab, ".beat i")
  slot_width = (hers[hers.size - 1] - hers[0]) / 12.0
  centers(tab, selector).map(x => ((x - hers[0]) / slot_width * 10.0).round().abs() / 10.0)
}

fn centers(tab: BrowserTab, selector: Str) -> List<F64> {
  tab.bounding_boxes(css(selector)).map(box => box.x + box.width / 2.0)
}

test "the score has her words, with the trouble marked" {
  tab = nap_turn()
  expect tab.texts(css(".beat, .rest")) == ["NAP", "shh", "BIG", "APE", "NAP", "shh", "HOO!"]
  expect tab.texts(css(".band.trouble")) == ["Nap", "Nap"]
  expect tab.texts(css(".spot")) == ["shh", "shh"]
  expect tab.attribute(css(".track"), "aria-label") == "Her phrase is: NAP shh BIG APE NAP shh HOO!"
}

test "the beat that she's playing is lit" {
  tab = nap_turn()
  expect tab.count(css(".lit")) == 0
  tab.press_in("Hear it again", "enter")
  wait(1500ms + 320ms * 6 + 50ms)
  expect tab.texts(css(".lit")) == ["APE"]
}

test "thumps appear where they fall, and a slow answer with a hole is then stretched to fit" {
  set_time_limit(120s)
  tab = nap_turn()
  tab.set_reduced_motion(true)
  drum(tab, [0, 1408, 2816])
  expect slots(tab, ".beat i") == [0.0, 4.0, 6.0, 8.0, 12.0]
  expect slots(tab, ".unjudged i") == [0.0, 4.4, 8.8]
  answer(tab, [1408])
  expect slots(tab, ".dot.right i") == [0.0, 4.0, 8.0, 12.0]
  expect slots(tab, ".hole i") == [6.0]
  expect tab.texts(css(".dot span")) == ["dropped"] and tab.count(css("line")) == 4
}

test "a rest that's cut short marks one thump, and not those after it" {
  tab = nap_turn()
  answer(tab, [0, 640, 1280, 1920, 3200])
  expect headline(tab) == "Aha. Swallowed rests."
  expect tab.texts(css(".dot.wrong")) == ["rest cut short"]
  expect tab.count(css(".dot.right")) == 4 and tab.count(css("line.wrong")) == 1
  expect tab.count(css(".dot:nth-child(2 of .dot).wrong")) == 1
  expect tab.texts(css(".band.trouble")) == ["Nap"]
}

test "a thump in a rest has no line to any beat" {
  tab = nap_turn()
  answer(tab, [0, 640, 1280, 1920, 2560, 3840])
  expect headline(tab) == "Aha. Swallowed rests."
  expect tab.texts(css(".dot.wrong")) == ["extra"] and tab.count(css("line")) == 5
}
