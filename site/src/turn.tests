// When the player's turn begins, and which thumps are only drumming along with her.
import test_tabs { BrowserTab, css }
import ./sound/speaker { Speaker }
import ./player { Ear, answer, detail, drum, headline, open_with }

with test_tabs, Speaker = Ear {}

// The first phrase is BIG APE BIG APE HOO!
const right = [0, 640, 1280, 1920, 2560]

// These are counted from the press that has her play it.
const first_beat = 1500
const hoo = first_beat + 2560

fn started() -> BrowserTab {
  tab = open_with("\{}")
  tab.press("space")
  tab
}

fn from(start: Int, times: [Int]) -> List<Int> { times.map(time => start + time) }

fn headline_after(presses: [Int]) -> Text {
  tab = started()
  answer(tab, presses)
  headline(tab)
}

test "someone who kept still can answer from 150 ms after her HOO!" {
  expect headline_after(from(hoo + each(150, 300), right)) == "That's it!"
}

test "a prompt answer with a missing thump has just that mistake" {
  tab = started()
  answer(tab, from(hoo + 200, [0, 640, 1920, 2560]))
  expect detail(tab).starts_with("You dropped the second “BIG”.")
  expect tab.texts(css(".dot span")) == ["dropped"] and tab.count(css(".dot.right")) == 4
}

test "a prompt thump starts the turn at once" {
  tab = started()
  drum(tab, [hoo + 150])
  expect headline(tab) == "Your turn." and tab.count(css(".dot.unjudged")) == 1
}

test "drumming along late isn't the start of an answer" {
  expect headline_after(from(first_beat + 200, right) + from(hoo + 1000, right)) == "That's it!"
}

test "a thump less than 150 ms after her HOO! is drumming along" {
  expect headline_after([hoo + each(100, 149)] + from(hoo + 1000, right)) == "That's it!"
}

test "a press before her first beat makes no difference" {
  expect headline_after([first_beat - each(500, 1)] + from(hoo + 200, right)) == "That's it!"
}

test "after a thump on her first beat, the turn starts 320 ms after her HOO!" {
  expect headline_after([first_beat] + from(hoo + 320, right)) == "That's it!"
  expect headline_after([first_beat, hoo + 319] + from(hoo + 1000, right)) == "That's it!"
}

test "each playing of a phrase starts afresh" {
  tab = started()
  drum(tab, [first_beat, hoo + 400])
  tab.press_in("Hear it again", "enter")
  answer(tab, from(hoo + 200, right))
  expect headline(tab) == "That's it!"
}
