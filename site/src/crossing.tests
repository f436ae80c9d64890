// How slips are crossed off, and opened again.
import json
import test_tabs { BrowserTab, css, open_tab, wait }
import ./notebooks { from_before_crossing_off, saved }
import ./player {
  Ear, answer, await_turn, detail, headline, hear_next, next_phrase, open_with, speeds, turn_with,
}
import ./rules/notebook { Notebook }
import ./rules/samples { dropped_ape, dropped_nap, early_ape }
import ./rules/slip { Slip }
import ./rules/speed { Speed }
import ./sound/speaker { Speaker }

with test_tabs, Speaker = Ear {}

const early_coconut = Slip { fault: :early, figure: :coconut, step: 1 }

// BIG APE CO CO NUT HOO!
const ape_coconut = [0, 640, 1280, 1600, 1920, 2560]

fn progress(tab: BrowserTab) -> Text { tab.texts(css(".progress")).join("") }
fn crossing_off(tab: BrowserTab) -> Text { tab.texts(css(".about-slip")).join("") }
fn counts(tab: BrowserTab) -> Text { tab.texts(css(".habits b")).join(" ") }
fn figures(tab: BrowserTab) -> Text { tab.texts(css(".band")).join(", ") }

fn saved_as_crossed_off(tab: BrowserTab) -> List<Slip> {
  json.decode<Notebook>(tab.stored(:local, "notebook") else "").crossed_off.keys()
}

// Her luck is the same on every run, so the two orders have her pick each slip.
fn either_order(a: Slip, b: Slip) -> List<Slip> {
  if each(false, true) { [a, b] } else { [b, a] }
}

test "a right answer to a lesson crosses off its slip, and the next lesson goes to the other" {
  choice = each(Speed.trot, :stroll)
  tab = open_with(
    saved(bananas: 9, slips: either_order(early_coconut, dropped_nap), choice: choice)
  )
  expect progress(tab) == "Slips crossed off: 0 of 2"
  taps = hear_next(tab)
  (first, other, deed) = if figures(tab).contains("Coconut") {
    ("Coconut", "Nap", "rushed")
  } else {
    ("Nap", "Coconut", "dropped a beat")
  }

  expect figures(tab) == (if choice == :trot { "Mango, {first}, Mango" } else { "{first}, Mango" })
  answer(tab, taps)
  expect headline(tab) == "You've mastered Mango!"
  expect crossing_off(tab) == "I'm crossing off that you {deed} in {first}."
  expect progress(tab) == "Slips crossed off: 1 of 2" and counts(tab) == "1 0 1 0 0"

  second = open_tab("/")
  tab.reload()
  for later in [tab, second] {
    later.press("space")
    expect figures(later) == "{other}, Caterpillar"
      and progress(later) == "Slips crossed off: 1 of 2"
  }
}

test "the line shows from the first slip on, and a cure crosses nothing off" {
  tab = open_with(saved())
  expect progress(tab) == ""
  next_phrase(tab)
  answer(tab, [0, 640, 1920, 2560])
  expect progress(tab) == "Slips crossed off: 0 of 1"
  next_phrase(tab)
  answer(tab, [0, 640, 1280, 1920, 2560])
  expect headline(tab) == "Cured!" and crossing_off(tab) == ""
  expect progress(tab) == "Slips crossed off: 0 of 1"
}

test "of two slips in one figure, she crosses off just the one that she said she had worked in" {
  tab = open_with(saved(bananas: 2, slips: either_order(dropped_ape, early_ape)))
  tab.press("space")
  (deed, other) = if detail(tab).contains("rushed") {
    ("rushed", "dropped a beat")
  } else {
    ("dropped a beat", "rushed")
  }

  expect detail(tab) == "I've worked in some Big ape, where you once {deed}."
  expect figures(tab) == "Big ape, Coconut"
  await_turn(tab)
  answer(tab, ape_coconut)
  expect crossing_off(tab) == "I'm crossing off that you {deed} in Big ape."
  expect progress(tab) == "Slips crossed off: 1 of 2"
  tab.press("space")
  expect detail(tab) == "I've worked in some Big ape, where you once {other}."
  expect crossing_off(tab) == ""
}

test "a second try at a lesson crosses off its own slip, and not the one from the first try" {
  tab = open_with(saved(bananas: 2, slips: either_order(dropped_ape, early_ape)))
  tab.press("space")
  target = if detail(tab).contains("rushed") { early_ape } else { dropped_ape }
  await_turn(tab)
  answer(tab, [0, 400, 800, 1000, 1200, 1600])
  expect headline(tab) == "Aha. Rushing." and crossing_off(tab) == ""
  expect progress(tab) == "Slips crossed off: 0 of 3"
  tab.press_in("Try that again", "enter")
  await_turn(tab)
  answer(tab, ape_coconut)
  expect progress(tab) == "Slips crossed off: 1 of 3"
  expect saved_as_crossed_off(tab) == [target]
}

fn with_dropped_ape_crossed_off() -> BrowserTab {
  tab = turn_with(saved(bananas: 2, slips: [dropped_ape, early_ape], crossed_off: [dropped_ape]))
  expect progress(tab) == "Slips crossed off: 1 of 2" and figures(tab) == "Big ape, Coconut"
  tab
}

test "a crossed-off slip that's made again is open again, and gets its cure" {
  tab = with_dropped_ape_crossed_off()
  answer(tab, [0, 1280, 1600, 1920, 2560])
  expect progress(tab) == "Slips crossed off: 0 of 2" and counts(tab) == "1 0 2 0 0"
  tab.press_in("Hear the cure", "enter")
  expect figures(tab) == "Big ape, Big ape" and detail(tab).starts_with("The beat you dropped")
}

test "the same kind of mistake in another place is a new slip, and opens no other" {
  tab = with_dropped_ape_crossed_off()
  answer(tab, [0, 640, 1280, 1920, 2560])
  expect detail(tab).starts_with("You dropped the second “CO”.")
  expect progress(tab) == "Slips crossed off: 1 of 3"
  expect saved_as_crossed_off(tab) == [dropped_ape]
}

test "an older notebook has every slip open, a duet leaves them so, and Start over erases them" {
  set_time_limit(120s)
  tab = open_with(from_before_crossing_off)
  expect tab.count(css(".won")) == 9 and counts(tab) == "2 0 5 0 0"
  expect speeds(tab) == ["Trot", "Walk"] and progress(tab) == "Slips crossed off: 0 of 3"

  tab.press_in("Play a duet", "enter")
  part = List
    .filled_by(tab.count(css(".slot")), slot => slot)
    .filter(slot => tab.count(css(".slot:nth-child({slot + 1}) .yours .beat")) == 1)
  answer(tab, part.map(slot => (16 + slot) * 400))
  expect headline(tab) == "Flawless. No rhythm, was it?"
  expect tab.count(css(".won")) == 9 and counts(tab) == "2 0 5 0 0"
  expect speeds(tab) == ["Trot", "Walk"] and progress(tab) == "Slips crossed off: 0 of 3"

  tab.press_in("Start over", "enter")
  tab.press_in("Forget it all", "enter")
  expect progress(tab) == ""
}

test "a lesson that's heard again at another speed still counts" {
  tab = turn_with(saved(bananas: 2, slips: [dropped_ape]))
  tab.press_in("Hear it again", "enter")
  tab.press_in("Walk", "enter")
  await_turn(tab)
  answer(tab, [0, 800, 1600, 2000, 2400, 3200])
  expect progress(tab) == "Slips crossed off: 1 of 1"
}

test "when all are crossed off she goes back over one, and has nothing to cross off" {
  tab = open_with(saved(bananas: 2, slips: [dropped_ape], crossed_off: [dropped_ape]))
  tab.press("space")
  expect detail(tab) == "I've worked in some Big ape, where you once dropped a beat."
  await_turn(tab)
  answer(tab, ape_coconut)
  expect headline(tab) == "That's it!" and crossing_off(tab) == ""
  expect progress(tab) == "Slips crossed off: 1 of 1"
}

test "she tells of crossing off beside the offer of a duet and a change of speed" {
  tab = open_with(saved(bananas: 3, slips: [dropped_ape], speed: :walk, rights: 2))
  answer(tab, hear_next(tab))
  expect tab.texts(css(".speech > *")) == [
    "You've mastered Coconut!",
    "Now I can make us a duet, out of every figure that you've mastered.",
    "I'm crossing off that you dropped a beat in Big ape.",
    "You're ready. I'll speed up to a Trot.",
  ]
}

test "tabs that answer the same lesson at once cross its slip off once" {
  tabs = [open_with(saved(bananas: 2, slips: [dropped_ape])), open_tab("/"), open_tab("/")]
  for tab in tabs { next_phrase(tab) }
  for gap in [640ms, 640ms, 320ms, 320ms, 640ms, 3s] {
    for tab in tabs { tab.press("space") }
    wait(gap)
  }

  expect tabs.all(tab => progress(tab) == "Slips crossed off: 1 of 1")
  expect tabs.count(tab => crossing_off(tab) != "") == 1
}

test "a slip that one tab crosses off is open again when another notes it" {
  (first, second) = (open_with(saved(bananas: 2, slips: [dropped_ape])), open_tab("/"))
  next_phrase(first)
  next_phrase(second)
  answer(first, ape_coconut)
  expect progress(second) == "Slips crossed off: 1 of 1"
  answer(second, [0, 1280, 1600, 1920, 2560])
  expect progress(first) == "Slips crossed off: 0 of 1" and counts(first) == "0 0 2 0 0"
}

test "a lesson from before another tab started over crosses nothing off" {
  tab = turn_with(saved(bananas: 2, slips: [dropped_ape]))
  tab.store(:local, "notebook", saved())
  answer(tab, ape_coconut)
  expect headline(tab) == "That's it!" and crossing_off(tab) == "" and progress(tab) == ""
}
