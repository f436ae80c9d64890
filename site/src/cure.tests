// Each habit, from the taps to the cure that the page shows and plays.
import test_tabs { BrowserTab, becomes_true, css }
import ./notebooks { saved }
import ./player { Ear, answer, await_turn, detail, headline, turn_with }
import ./rules/slip { Slip }
import ./sound/speaker { Speaker }

with test_tabs, Speaker = Ear {}

data Treatment { verdict: Text, figures: List<Text>, remedy: Text, tip: Text, has_shaker: Bool }

// She has played MAN GO shh BIG APE MAN GO shh HOO!, at 0 320 1280 1920 2560 2880 3840, to someone
// who has mastered Big ape, Coconut, Nap and Fruit salad.
fn mango_turn() -> BrowserTab {
  turn_with(saved(bananas: 8, worry: Slip { fault: :rest_filled, figure: :mango, step: 2 }))
}

fn treatment_for(taps: [Int]) -> Treatment {
  tab = mango_turn()
  answer(tab, taps)
  (verdict, shakes_before) = (headline(tab), shakes())
  tab.press_in("Hear the cure", "enter")
  remedy = detail(tab)
  await_turn(tab)
  Treatment {
    verdict,
    figures: tab.texts(css(".band")),
    remedy,
    tip: detail(tab),
    has_shaker: shakes() > shakes_before,
  }
}

fn shakes() -> Int {
  Speaker.play.calls.count(call => call.args.note.sound == :shaker)
}

test "an early thump is cured between plain beats" {
  cure = treatment_for([0, 320, 1280, 1920, 2560, 2700, 3840])
  expect cure.verdict == "Aha. Rushing." and cure.figures == ["Big ape", "Mango", "Big ape"]
  expect cure.remedy.starts_with("Big plain steps") and cure.tip.starts_with("Breathe out")
  expect cure.has_shaker
}

test "a late thump is cured after a busy figure" {
  cure = treatment_for([0, 320, 1280, 1920, 2560, 3060, 3840])
  expect cure.verdict == "Aha. Dragging." and cure.figures == ["Coconut", "Mango", "Mango"]
  expect cure.remedy.starts_with("It keeps rolling") and cure.tip.starts_with("Keep your hand")
  expect cure.has_shaker
}

test "a dropped beat is cured by coming round again" {
  cure = treatment_for([0, 320, 1280, 1920, 2560, 3840])
  expect cure.verdict == "Aha. Dropped beats." and cure.figures is ["Mango", "Mango", _]
  expect cure.remedy.starts_with("The beat you dropped") and cure.tip.starts_with("Say every word")
  expect not cure.has_shaker
}

test "a swallowed rest is cured by plain beats after it" {
  cure = treatment_for([0, 320, 900, 1540, 2180, 2500, 3460])
  expect cure.verdict == "Aha. Swallowed rests." and cure.figures == ["Mango", "Big ape", "Mango"]
  expect cure.remedy.starts_with("The shaker goes on") and cure.tip.starts_with("Say “shh”")
  expect cure.has_shaker
}

test "an extra thump is cured with room to keep still" {
  cure = treatment_for([0, 320, 1280, 1600, 1920, 2560, 2880, 3840])
  expect cure.verdict == "Aha. Extra thumps." and cure.figures == ["Big ape", "Nap", "Big ape"]
  expect cure.remedy.starts_with("Lots of room") and cure.tip.starts_with("If there's no word")
  expect not cure.has_shaker
}

test "of two habits in one answer, she names, acts out, notes and cures the same one" {
  tab = mango_turn()
  answer(tab, [0, 320, 1280, 1750, 2560, 3840])
  expect tab.texts(css(".dot span")) == ["early", "dropped"]
  expect headline(tab) == "Aha. Rushing."

  // The swallowed rest was in the notebook already.
  expect tab.texts(css(".habits b")) == ["1", "0", "0", "1", "0"]

  // She's frantic, which raises her pitch, and no coconut falls.
  expect becomes_true(15s, () => headline(tab) == "I know just the cure.")
  notes = Speaker.play.calls.map(call => call.args.note)
  expect notes.any(note => note.sound == :thump and note.pitch > 1.4)
  expect not notes.any(note => note.sound == :bonk)
  tab.press_in("Hear the cure", "enter")
  expect detail(tab).starts_with("Big plain steps")
}
