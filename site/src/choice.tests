// Choosing a speed.
import test_tabs { BrowserTab, css, open_tab, wait }
import ./notebooks { from_before_speeds, saved }
import ./player {
  Ear, answer, answered, await_turn, await_verdict, drum, headline, hear_next, next_phrase,
  open_with, speeds, thumps_since, turn_with,
}
import ./rules/samples { at_stroll, at_trot, at_walk }
import ./sound/speaker { Speaker }

with test_tabs, Speaker = Ear {}

test "a new player starts at Trot, and a choice is saved without starting anything" {
  tab = open_with(saved())
  expect speeds(tab) == ["Trot", "Trot"]
  tab.click("Walk")
  expect speeds(tab) == ["Walk", "Walk"] and headline(tab) == "No rhythm? Nonsense."
  tab.reload()
  expect speeds(tab) == ["Walk", "Walk"]
  next_phrase(tab)
  expect thumps_since(0) == at_walk
}

test "choosing during an answer forgets it and plays the phrase again, and is never a thump" {
  set_time_limit(120s)
  tab = turn_with(saved())
  drum(tab, [0, 640])
  notes = Speaker.play.calls.size
  match each("mouse", "finger", "space", "enter") {
    "mouse" => tab.click("Stroll")
    "finger" => tab.tap("Stroll")
    key => tab.press_in("Stroll", key)
  }

  await_turn(tab)
  expect thumps_since(notes) == at_stroll and tab.is_focused(css("#pad"))
  expect Speaker.play.calls.count(call => call.args.note.sound == :small_thump) == 2
  expect tab.count(css(".dot")) == 0 and tab.count(css(".habits li")) == 0
  answer(tab, at_stroll)
  expect headline(tab) == "That's it!"
}

test "choosing while she plays starts the same phrase again, however long it is" {
  tab = open_with(saved(bananas: 1))
  tab.press("space")
  wait(2s)
  notes = Speaker.play.calls.size
  tab.click("Stroll")
  await_turn(tab)
  expect thumps_since(notes) == List.filled_by(7, i => i * 960)
}

test "a choice during her verdict waits for the next playing" {
  tab = answered(saved(), [0, 640, 1920, 2560])
  tab.click("Stroll")
  expect headline(tab) == "Aha. Dropped beats."
  notes = Speaker.play.calls.size
  tab.click("Try that again")
  await_turn(tab)
  expect thumps_since(notes) == at_stroll
}

test "a choice while she's paused waits until the player carries on" {
  tab = turn_with(saved())
  drum(tab, [0, 640])
  tab.hide()
  tab.show()
  notes = Speaker.play.calls.size
  tab.click("Stroll")
  wait(10s)
  expect headline(tab) == "I'll wait." and Speaker.play.calls.size == notes
  tab.click("Carry on")
  await_turn(tab)
  expect thumps_since(notes) == at_stroll and tab.count(css(".dot")) == 0
  answer(tab, at_stroll)
  expect headline(tab) == "That's it!"
}

test "a choice in another window doesn't change how this one's answer is judged" {
  tab = open_with(saved())
  tab.press("space")
  if each(true, false) { await_turn(tab) }
  open_tab("/").click("Stroll")
  await_turn(tab)
  expect speeds(tab) == ["Stroll", "Stroll"] and thumps_since(0) == at_trot
  answer(tab, at_trot)
  expect headline(tab) == "That's it!"
  expect hear_next(tab) == at_stroll
}

test "no speed can be chosen until a duet ends or is stopped" {
  tab = open_with(saved(bananas: 4))
  tab.click("Play a duet")
  expect ["Trot", "Walk", "Stroll"].all(name => tab.is_disabled(name))
  if each(true, false) {
    tab.click("Stop the duet")
  } else {
    wait(20s)
    await_verdict(tab)
  }

  tab.click("Walk")
  expect speeds(tab) == ["Walk", "Walk"]
}

test "a duet keeps its speed through a choice in another window" {
  tab = open_with(saved(bananas: 4))
  tab.click("Play a duet")
  open_tab("/").click("Stroll")
  drum(tab, [24 * 320, 26 * 320 + 131])
  expect speeds(tab) == ["Stroll", "Stroll"] and tab.texts(css(".landed span")) == ["BIG"]
}

test "a notebook from before there were speeds opens at Trot, with nothing lost" {
  tab = open_with(from_before_speeds)
  expect speeds(tab) == ["Trot", "Trot"] and tab.count(css(".won")) == 9
  expect tab.texts(css(".habits b")) == ["0", "0", "0", "3", "0"]
  next_phrase(tab)
  expect tab.texts(css(".band")) == ["Nap", "Big ape", "Nap"]
  expect thumps_since(0) == [0, 1280, 1920, 2560, 3840]
}
