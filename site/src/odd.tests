// What the page makes of one odd thump, in an answer whose others are near hers.
import test_tabs { BrowserTab, becomes_true, css }
import ./notebooks { saved }
import ./player { Ear, answered, detail, headline, ties }
import ./rules/slip { Slip }
import ./sound/speaker { Speaker }

with test_tabs, Speaker = Ear {}

// The lesson is BIG APE NAP shh HOO!, at 0 640 1280 2560, since this player once added a thump to
// Big ape.
fn ape_and_nap(taps: [Int]) -> BrowserTab {
  answered(saved(bananas: 4, slips: [Slip { fault: :extra, figure: :big_ape, step: 2 }]), taps)
}

// Where each thump is drawn, compared with the beat that its line comes from.
fn sides(tab: BrowserTab) -> List<Str> {
  ties(tab).map(((hers, yours)) => if yours < hers {
    "before"
  } else if yours > hers {
    "after"
  } else {
    "on"
  })
}

test "one late thump is all that she names, marks, acts out, notes and cures" {
  tab = ape_and_nap([0, 640, 1500, 2560])
  expect headline(tab) == "Aha. Dragging." and detail(tab) == "You kept “NAP” waiting."
  expect tab.texts(css(".dot.wrong")) == ["late"] and tab.count(css("line.wrong")) == 1
  expect sides(tab) == ["on", "on", "after", "on"]
  expect tab.texts(css(".habits b")) == ["0", "1", "0", "0", "1"]
  expect becomes_true(10s, () => tab.texts(css(".shout")) == ["zzz"])
  tab.press_in("Hear the cure", "enter")
  expect detail(tab).starts_with("It keeps rolling")
}

test "one early thump is all that she names, marks, notes and cures" {
  tab = ape_and_nap([0, 640, 1060, 2560])
  expect headline(tab) == "Aha. Rushing." and detail(tab).starts_with("You pounced on “NAP”")
  expect tab.texts(css(".dot.wrong")) == ["early"] and tab.count(css("line.wrong")) == 1
  expect sides(tab) == ["on", "on", "before", "on"]
  expect tab.texts(css(".habits b")) == ["1", "0", "0", "0", "1"]
  tab.press_in("Hear the cure", "enter")
  expect detail(tab).starts_with("Big plain steps")
}
