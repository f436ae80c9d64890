// A lesson from start to finish.
import test_tabs { BrowserTab, becomes_true, css, wait }
import ./notebooks { saved }
import ./player {
  Ear, answer, answered, await_turn, detail, drum, headline, next_phrase, open_with, turn_with,
}
import ./rules/samples { at_trot }
import ./sound/speaker { Speaker }

with test_tabs, Speaker = Ear {}

test "she plays, waits as long as it takes, and accepts a right answer" {
  tab = open_with(saved())
  expect headline(tab) == "No rhythm? Nonsense."
  tab.press_in("Start", "enter")
  wait(1550ms)
  expect tab.texts(css(".shout")) == ["BIG"]
  wait(640ms)
  expect tab.texts(css(".shout")) == ["APE"]
  wait(10m)
  expect headline(tab) == "Your turn."
  answer(tab, at_trot)
  expect headline(tab) == "That's it!"
  expect detail(tab) == "Every thump in its place, and right at my tempo."
}

test "a steady answer at another tempo is accepted" {
  tab = answered(saved(), [0, 720, 1440, 2160, 2880])
  expect headline(tab) == "That's it!" and detail(tab).starts_with("About 11% slower")
  next_phrase(tab)
  answer(tab, List.filled_by(7, i => i * 580))
  expect headline(tab) == "You've mastered Big ape!"
    and detail(tab).starts_with("About 10% quicker")
}

test "she remarks on a steady tempo from 4% off hers" {
  (gap, praise): (Int, Text) = each(
    (616, "About 4% quicker than me, but steady, and steady is what counts."),
    (620, "Every thump in its place, and right at my tempo."),
    (660, "Every thump in its place, and right at my tempo."),
    (664, "About 4% slower than me, but steady, and steady is what counts."),
  )
  tab = answered(saved(), List.filled_by(5, i => i * gap))
  expect detail(tab) == praise
}

test "a dropped beat is named, mimicked, played properly and cured" {
  tab = answered(saved(), [0, 640, 1920, 2560])
  expect headline(tab) == "Aha. Dropped beats."
  expect detail(tab).starts_with("You dropped the second “BIG”.")
  expect becomes_true(5s, () => tab.texts(css(".shout")) == ["BONK"])
  expect headline(tab) == "You went like this…"
  expect becomes_true(5s, () => headline(tab) == "…and I go like this.")
  expect becomes_true(5s, () => headline(tab) == "I know just the cure.")
  tab.press_in("Hear the cure", "enter")
  expect detail(tab).starts_with("The beat you dropped keeps coming round")
  await_turn(tab)
  answer(tab, at_trot)
  expect headline(tab) == "Cured!"
  tab.press_in("Next", "enter")
  expect detail(tab) == "I've worked in some Big ape, where you once dropped a beat."
}

test "drumming along with her isn't part of the answer" {
  tab = open_with(saved())
  tab.press("space")
  drum(tab, at_trot.map(time => time + 1600))
  await_turn(tab)
  answer(tab, at_trot)
  expect headline(tab) == "That's it!"
}

test "a lone thump is a false start, and isn't held against anyone" {
  tab = turn_with(saved())
  drum(tab, [0])
  wait(4s)
  expect headline(tab) == "Just the one?"
  answer(tab, at_trot)
  expect headline(tab) == "That's it!"
}

test "she waits through a long hole in the slowest steady answer" {
  tab = turn_with(saved())
  drum(tab, [0, 8 * 368 + 130])
  expect headline(tab) == "Your turn." and tab.count(css(".dot.unjudged")) == 2
}

test "hearing it again forgets a half-played answer, and gives the space bar back to the drum" {
  tab = turn_with(saved())
  drum(tab, [0, 200])
  tab.press_in("Hear it again", "space")
  expect headline(tab) == "Listen: Big ape." and tab.is_focused(css("#pad"))
  await_turn(tab)
  answer(tab, at_trot)
  expect headline(tab) == "That's it!"
}

test "a wrong answer can be tried again" {
  tab = answered(saved(), [0, 400, 800, 1200, 1600])
  expect headline(tab) == "Aha. Rushing."
  tab.press_in("Try that again", "enter")
  await_turn(tab)
  answer(tab, at_trot)
  expect headline(tab) == "That's it!"
}

test "leaving the tab in the middle of an answer isn't a mistake" {
  tab = turn_with(saved())
  drum(tab, [0, 640])
  tab.hide()
  wait(1m)
  tab.show()
  wait(1s)
  expect headline(tab) == "I'll wait."
  tab.press_in("Carry on", "enter")
  expect headline(tab) == "Listen: Big ape."
}

test "hammering the button comes to an end" {
  tab = turn_with(saved())
  drum(tab, List.filled_by(34, i => i * 150))
  expect headline(tab) == "Aha. Extra thumps."
}

test "she remembers her worry after a reload" {
  tab = answered(saved(), [0, 640, 1920, 2560])
  tab.reload()
  expect headline(tab) == "There you are."
  tab.press_in("Start", "enter")
  expect headline(tab) == "I made this one for you."
}
