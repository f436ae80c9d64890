// Which beat an extra thump is blamed on.
import test_tabs { BrowserTab, becomes_true, css }
import ./notebooks { saved }
import ./player { Ear, answered, detail }
import ./rules/samples { dropped_nap }
import ./sound/speaker { Speaker }

with test_tabs, Speaker = Ear {}

// The lesson is NAP shh FRUIT SA LAD HOO!, at 0 1280 1920 2240 2560.
fn nap_and_salad(taps: [Int]) -> BrowserTab {
  answered(saved(bananas: 6, slips: [dropped_nap]), taps)
}

// The word that's lit on the score when she honks.
fn honked_at(tab: BrowserTab) -> List<Text> {
  expect becomes_true(10s, () => tab.texts(css(".shout")) == ["HONK"])
  tab.texts(css(".lit"))
}

test "a beat that's hit twice is the one that she names, acts out, notes and cures" {
  tab = nap_and_salad([0, 1210, 1290, 1920, 2240, 2560])
  expect detail(tab) == "An extra thump sneaked in beside “FRUIT”."
  expect tab.texts(css(".dot.wrong")) == ["extra"] and tab.count(css(".hole")) == 0
  expect tab.texts(css(".band.trouble")) == ["Fruit salad"]
  expect honked_at(tab) == ["FRUIT"]
  expect tab.texts(css(".plan")) == ["To cure: you added a thump in Fruit salad."]
  tab.press_in("Hear the cure", "enter")
  expect tab.texts(css(".band.trouble")) == ["Fruit salad", "Fruit salad"]
}

test "a thump in a rest is still in the rest" {
  tab = nap_and_salad([0, 640, 1280, 1920, 2240, 2560])
  expect detail(tab).starts_with("You thumped in the rest after “NAP”.")
}

test "an extra thump goes with the next beat from less than 160 ms before it" {
  (taps, which, word): (List<Int>, Text, Text) = each(
    ([0, 640, 1210, 1290, 1920, 2560], "the second ", "BIG"),
    ([0, 640, 1121, 1280, 1920, 2560], "the second ", "BIG"),
    ([0, 640, 1120, 1280, 1920, 2560], "the first ", "APE"),
    ([0, 640, 1280, 1920, 2490, 2570], "", "HOO!"),
  )
  tab = answered(saved(), taps)
  expect detail(tab) == "An extra thump sneaked in beside {which}“{word}”."
  expect honked_at(tab) == [word]
}

test "at Stroll, that's from less than 240 ms before it" {
  (extra, beat): (Int, Text) = each((1681, "second “BIG”"), (1680, "first “APE”"))
  tab = answered(saved(choice: :stroll), [0, 960, extra, 1920, 2880, 3840])
  expect detail(tab) == "An extra thump sneaked in beside the {beat}."
}
