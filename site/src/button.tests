// What the big button says and does, and the ways to press it. touch.tests has a finger that's
// held.
import test_tabs { BrowserTab, css, wait }
import ./notebooks { saved }
import ./player {
  Ear, answer, answered, await_turn, await_verdict, drum, headline, hear_next, next_phrase,
  open_with, turn_with,
}
import ./rules/samples { at_trot }

with test_tabs, Speaker = Ear {}

// Its label, and then its look if it has one.
fn shown(tab: BrowserTab) -> Text {
  looks = ["drum", "resting"].filter(look => tab.count(css("#pad.{look}")) == 1)
  (tab.texts(css("#pad span")) + looks.map(look => Text(look))).join(", ")
}

test "its label and its look follow a lesson" {
  tab = open_with(saved())
  expect shown(tab) == "Start"
  tab.press("space")
  expect shown(tab) == "Listen…, resting"
  await_turn(tab)
  expect shown(tab) == "Thump, drum"
  drum(tab, [0, 640, 1920, 2560])
  wait(2400ms)
  expect shown(tab) == "…, resting"
  wait(1200ms)
  expect shown(tab) == "Hear the cure"
  next_phrase(tab)
  tab.hide()
  tab.show()
  expect shown(tab) == "Carry on"
  answer(tab, hear_next(tab))
  expect shown(tab) == "Next"
}

test "its label and its look follow a duet" {
  tab = open_with(saved(bananas: 3))
  answer(tab, hear_next(tab))
  expect shown(tab) == "Play our duet"
  tab.press("space")
  expect shown(tab) == "Thump, drum"

  // Its count-in and its slots take 66 half beats.
  wait(320ms * 66 + 100ms)
  expect shown(tab) == "…, resting"
  wait(1200ms)
  expect shown(tab) == "Next"
}

test "a late tap doesn't skip the verdict" {
  tab = turn_with(saved())
  drum(tab, at_trot + [3700])
  expect headline(tab) == "That's it!"
}

test "a held key is one thump" {
  tab = turn_with(saved())
  tab.key_down("space")
  wait(300ms)
  tab.key_repeat("space")
  tab.key_up("space")
  answer(tab, [340, 980, 1620, 2260])
  expect headline(tab) == "That's it!"
}

test "a key that bounces is one thump" {
  tab = answered(saved(), at_trot.flat_map(time => [time, time + 30]))
  expect headline(tab) == "That's it!" and tab.count(css(".dot")) == 5
}

test "the mouse, a finger, Enter and a screen reader's click each make one thump" {
  set_time_limit(120s)
  tab = turn_with(saved())
  for i in 0..5 {
    match i {
      0 | 3 => tab.click(css("#pad"))
      1 => tab.tap(css("#pad"))
      2 => tab.press_in(css("#pad"), "enter")
      else => tab.fire_event(css("#pad"), "click")
    }

    wait(640ms)
  }

  await_verdict(tab)
  expect headline(tab) == "That's it!"
}

test "a right click doesn't start her, and adds no thump to an answer" {
  set_time_limit(120s)
  tab = open_with(saved())
  tab.right_click(css("#pad"))
  wait(2s)
  expect headline(tab) == "No rhythm? Nonsense."
  next_phrase(tab)
  drum(tab, [0, 640])
  wait(300ms)
  tab.right_click(css("#pad"))
  expect tab.count(css(".dot")) == 2
  answer(tab, [340, 980, 1620])
  expect headline(tab) == "That's it!"
}
