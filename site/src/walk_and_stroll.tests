// Playing and judging at Walk and at Stroll.
import test_tabs { BrowserTab, becomes_true, css, wait }
import ./notebooks { saved }
import ./player {
  Ear, answer, answered, detail, drum, headline, open_with, thumps_since, turn_with,
}
import ./rules/samples { at_stroll, at_walk }
import ./rules/speed { Speed }
import ./sound/speaker { Speaker }

with test_tabs, Speaker = Ear {}

test "at Walk she plays a half beat in 400 ms, and that's her tempo" {
  tab = answered(saved(choice: :walk), at_walk)
  expect thumps_since(0) == at_walk
  expect detail(tab) == "Every thump in its place, and right at my tempo."
  expect tab.count(css(".won")) == 1
}

test "at Walk, 15% either way is accepted and compared with that playing, and more is dragging" {
  expect detail(answered(saved(choice: :walk), [0, 680, 1360, 2040, 2720]))
    .starts_with("About 18% quicker")
  expect detail(answered(saved(choice: :walk), [0, 920, 1840, 2760, 3680]))
    .starts_with("About 13% slower")
  expect headline(answered(saved(choice: :walk), [0, 1000, 2000, 3000, 4000])) == "Aha. Dragging."
}

// At Stroll, this is how long after the press she plays the first phrase's HOO!
const hoo = 1500 + 3840

test "at Stroll the leeway is half as much again, and a prompt answer still starts at 150 ms" {
  tab = open_with(saved(choice: :stroll))
  tab.press("space")
  answer(tab, [0, 960, 2115, 2880, 3840].map(time => hoo + 150 + time))
  expect headline(tab) == "That's it!"
}

test "at Stroll, a late thump and a missing one are each one mistake" {
  (taps, said, label): (List<Int>, Text, Text) = each(
    ([0, 960, 2116, 2880, 3840], "You kept the second “BIG” waiting.", "late"),
    ([0, 960, 2880, 3840], "You dropped the second “BIG”.", "dropped"),
  )
  tab = answered(saved(choice: :stroll), taps)
  expect detail(tab).starts_with(said) and tab.texts(css(".dot span")) == [label]
  expect tab.count(css(".dot.right")) == 4
}

test "at Stroll she hears out a player at half her tempo" {
  tab = answered(saved(choice: :stroll), [0, 1920, 3840, 5760, 7680])
  expect headline(tab) == "Aha. Dragging." and tab.count(css("line")) == 5
}

test "after drumming along at Stroll, the turn starts 480 ms after her HOO!" {
  tab = open_with(saved(choice: :stroll))
  tab.press("space")
  (delay, thumps) = each((479, 0), (480, 1))
  drum(tab, [1500, hoo + delay])
  expect tab.count(css(".dot.unjudged")) == thumps
}

test "a lone thump at Stroll is forgotten, and the next try is still judged at Stroll" {
  tab = turn_with(saved(choice: :stroll))
  drum(tab, [0])
  wait(5s)
  expect headline(tab) == "Just the one?"
  answer(tab, at_stroll)
  expect headline(tab) == "That's it!"
}

test "a thump in time at Stroll is drawn under its beat while the answer goes on" {
  tab = turn_with(saved(choice: :stroll))
  drum(tab, [0, 960])
  expect tab.attribute(css(".dot:last-child"), "style")
    == tab.attribute(css(".cell:nth-child(3 of .cell)"), "style")
}

test "her proper replay is at the speed of the playing" {
  tab = answered(saved(choice: :stroll), [0, 960, 2880, 3840])
  expect becomes_true(15s, () => headline(tab) == "…and I go like this.")
  notes = Speaker.play.calls.size
  expect becomes_true(15s, () => headline(tab) == "I know just the cure.")
  expect thumps_since(notes) == at_stroll
}

test "a duet's thump lands within 162 ms at Walk and 195 at Stroll, and no further" {
  (speed, pulse, reach): (Speed, Int, Int) = each((:walk, 400, 162), (:stroll, 480, 195))
  tab = open_with(saved(bananas: 4, choice: speed))
  tab.press_in("Play a duet", "enter")

  // These are the player's first beats, BIG APE CO CO NUT, after sixteen slots that count it in.
  due = [8, 10, 12, 13, 14].map(slot => (16 + slot) * pulse)
  drum(tab, [due[0] - reach, due[1] + reach, due[2] - reach - 1, due[4] + reach + 1])
  wait(100ms)
  expect headline(tab) == "You!" and tab.texts(css(".landed span")) == ["BIG", "APE"]
  expect tab.texts(css(".missed span")) == ["CO", "CO", "NUT"]
}
