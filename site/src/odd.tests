// What the page makes of one odd thump, in an answer whose others are near hers.
import test_tabs { BrowserTab, becomes_true, css }
import ./notebooks { saved }
import ./player { Ear, answer, detail, headline, next_phrase, open_with }
import ./rules/notebook { Slip }
import ./sound/speaker { Speaker }

with test_tabs, Speaker = Ear {}

// The lesson is BIG APE NAP shh HOO!, at 0 640 1280 2560, since this player once added a thump to
// Big ape.
fn answered(taps: [Int]) -> BrowserTab {
  tab = open_with(saved(bananas: 4, slips: [Slip { fault: :extra, figure: :big_ape, step: 2 }]))
  next_phrase(tab)
  answer(tab, taps)
  tab
}

// Where each thump is drawn, compared with the beat that its line comes from.
fn sides(tab: BrowserTab) -> List<Str> {
  List.filled_by(tab.count(css("line")), i => {
    (hers, yours) = (left(tab, i, "x1"), left(tab, i, "x2"))
    if yours < hers { "before" } else if yours > hers { "after" } else { "on" }
  })
}

fn left(tab: BrowserTab, index: Int, name: Str) -> F64 {
  tab.attribute(css("line:nth-child({index + 1})"), name)?.strip_suffix("%")?.to_float()
    else panic("no {name}")
}

test "one late thump is all that she names, marks, acts out, notes and cures" {
  tab = answered([0, 640, 1500, 2560])
  expect headline(tab) == "Aha. Dragging." and detail(tab) == "You kept “NAP” waiting."
  expect tab.texts(css(".dot.wrong")) == ["late"] and tab.count(css("line.wrong")) == 1
  expect sides(tab) == ["on", "on", "after", "on"]
  expect tab.texts(css(".habits b")) == ["0", "1", "0", "0", "1"]
  expect becomes_true(10s, () => tab.texts(css(".shout")) == ["zzz"])
  tab.press_in("Hear the cure", "enter")
  expect detail(tab).starts_with("It keeps rolling")
}

test "one early thump is all that she names, marks, notes and cures" {
  tab = answered([0, 640, 1060, 2560])
  expect headline(tab) == "Aha. Rushing." and detail(tab).starts_with("You pounced on “NAP”")
  expect tab.texts(css(".dot.wrong")) == ["early"] and tab.count(css("line.wrong")) == 1
  expect sides(tab) == ["on", "on", "before", "on"]
  expect tab.texts(css(".habits b")) == ["1", "0", "0", "0", "1"]
  tab.press_in("Hear the cure", "enter")
  expect detail(tab).starts_with("Big plain steps")
}
