// What the page makes of an answer that's far from her tempo.
import test_tabs { BrowserTab, css }
import ./notebooks { saved }
import ./player { Ear, answered, detail, headline, ties }
import ./rules/samples { early_ape }
import ./sound/speaker { Speaker }

with test_tabs, Speaker = Ear {}

// How far to the right of her HOO! the last thump is drawn, as a percentage of the score.
fn last_thump_behind(tab: BrowserTab) -> F64 {
  (hers, yours) = ties(tab).last() else panic("no line")
  yours - hers
}

test "a hurrying player who eases off is told, shown and cured of rushing" {
  tab = answered(saved(), [0, 440, 910, 1400, 1920])
  expect headline(tab) == "Aha. Rushing." and detail(tab).starts_with("That was a lot faster")
  expect tab.texts(css(".dot.wrong")) == ["too fast"] and last_thump_behind(tab) < 0.0
  expect tab.texts(css(".habits b")) == ["1", "0", "0", "0", "0"]
  tab.press_in("Hear the cure", "enter")
  expect detail(tab).starts_with("Big plain steps")
}

test "a slow player who picks up is told, shown and cured of dragging" {
  tab = answered(saved(), [0, 960, 1870, 2730, 3520])
  expect headline(tab) == "Aha. Dragging." and detail(tab).starts_with("That was a lot slower")
  expect tab.texts(css(".dot.wrong")) == ["too slow"] and last_thump_behind(tab) > 0.0
  expect tab.texts(css(".habits b")) == ["0", "1", "0", "0", "0"]
  tab.press_in("Hear the cure", "enter")
  expect detail(tab).starts_with("It keeps rolling")
}

test "nearer to her tempo, she says which way it slid" {
  expect detail(answered(saved(), [0, 520, 1160, 1920, 2800]))
    .starts_with("You got slower and slower")
  expect detail(answered(saved(), [0, 760, 1400, 1920, 2320]))
    .starts_with("You got faster and faster")
}

test "a slow player who adds a thump is heard to the end, and isn't told that they rushed" {
  tab = answered(saved(), [0, 800, 1200, 1600, 2400, 3200])
  expect headline(tab) == "Aha. Extra thumps." and tab.count(css(".dot")) == 6
  expect tab.texts(css(".habits b")) == ["0", "0", "0", "0", "1"]
}

test "a player at half her tempo is heard through a rest, and has dropped nothing" {
  // The lesson is BIG APE NAP shh HOO!, since Big ape is where this player once slipped.
  tab = answered(saved(bananas: 4, slips: [early_ape]), [0, 1280, 2560, 5120])
  expect headline(tab) == "Aha. Dragging." and tab.texts(css(".dot span")) == ["too slow"]
}
