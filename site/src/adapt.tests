// How she slows down, and comes back.
import test_tabs { BrowserTab, becomes_true, css, wait }
import ./notebooks { saved }
import ./player {
  Ear, answer, await_turn, await_verdict, detail, headline, hear_next, next_phrase, open_with,
  speeds, thumps_since,
}
import ./rules/samples { at_trot, at_walk }
import ./sound/speaker { Speaker }

with test_tabs, Speaker = Ear {}

const dropped = [0, 640, 1920, 2560]
const dropped_at_walk = [0, 800, 2400, 3200]

fn speed_news(tab: BrowserTab) -> Text { tab.texts(css(".about-speed")).join("") }

// Gives these answers to her next phrases, and returns her speed after each.
fn play(tab: BrowserTab, answers: [List<Int>]) -> Text {
  answers
    .map(taps => {
      next_phrase(tab)
      answer(tab, taps)
      speeds(tab)[1]
    })
    .join(" ")
}

// Answers with the very thumps that she plays, and returns her speed after each answer.
fn echo(tab: BrowserTab, times: Int) -> Text {
  List
    .filled_by(times, _ => {
      answer(tab, hear_next(tab))
      speeds(tab)[1]
    })
    .join(" ")
}

fn slowed() -> BrowserTab {
  tab = open_with(saved())
  expect play(tab, [dropped]) == "Trot" and speed_news(tab) == ""
  expect play(tab, [dropped]) == "Walk"
  tab
}

test "after two wrong answers she says that she's slowing down, and plays at Walk" {
  tab = slowed()
  expect speed_news(tab) == "No hurry. I'll slow down to a Walk."
    and speeds(tab) == ["Trot", "Walk"]
  expect detail(tab).starts_with("You dropped the second “BIG”.")
  notes = Speaker.play.calls.size
  tab.press_in(each("Hear the cure", "Try that again"), "enter")
  await_turn(tab)
  expect thumps_since(notes) == at_walk and speed_news(tab) == ""
}

test "her replay of the answer that slowed her is still at Trot, and the news outlasts it" {
  tab = slowed()
  expect becomes_true(15s, () => headline(tab) == "…and I go like this.")
  notes = Speaker.play.calls.size
  expect becomes_true(15s, () => headline(tab) == "I know just the cure.")
  expect thumps_since(notes) == at_trot and speed_news(tab).starts_with("No hurry.")
}

test "she goes down to Stroll and no further, and comes back a speed for each three right" {
  tab = slowed()
  expect play(tab, [dropped_at_walk, dropped_at_walk]) == "Walk Stroll"
  expect play(tab, [[0, 960, 2880, 3840], [0, 960, 2880, 3840]]) == "Stroll Stroll"
  expect speed_news(tab) == ""
  expect echo(tab, 3) == "Stroll Stroll Walk"
  expect speed_news(tab) == "You're ready. I'll speed up to a Walk."

  // The fourth right answer masters a second figure, and the duet that follows isn't counted.
  expect echo(tab, 1) == "Walk"
  tab.press_in("Play our duet", "enter")
  wait(25s)
  await_verdict(tab)
  expect echo(tab, 2) == "Walk Trot"
}

test "a right answer between two wrong ones keeps her at Trot" {
  tab = open_with(saved())
  expect play(tab, [dropped, at_trot, [0, 640, 1920, 2560, 3200, 3840]]) == "Trot Trot Trot"
  expect headline(tab) == "Aha. Dropped beats."
}

test "right answers never make her quicker than the choice" {
  tab = open_with(saved())
  tab.press_in("Walk", "enter")
  expect echo(tab, 3) == "Walk Walk Walk" and tab.count(css(".won")) == 3 and speed_news(tab) == ""
}

test "hurried answers are noted as rushing, but don't slow her down" {
  tab = open_with(saved())
  expect play(tab, List.filled(2, [0, 400, 800, 1200, 1600])) == "Trot Trot"
  expect tab.texts(css(".habits b")) == ["2", "0", "0", "0", "0"]
}

test "three hurried answers bring her back up, and earn no banana" {
  tab = slowed()
  expect play(tab, List.filled(3, [0, 500, 1000, 1500, 2000])) == "Walk Walk Trot"
  expect tab.texts(css(".habits b")) == ["3", "0", "2", "0", "0"] and tab.count(css(".won")) == 0
  expect speed_news(tab) == "You're ready. I'll speed up to a Trot."
}

test "someone who can go no quicker than 400 ms a half beat gets past the first phrase" {
  tab = open_with(saved())
  expect play(tab, List.filled(3, at_walk)) == "Trot Walk Walk"
  expect headline(tab) == "Cured!" and tab.count(css(".won")) == 1
}

test "choosing Trot again brings her back to it, and she takes back her news" {
  tab = slowed()
  tab.press_in("Trot", "enter")
  expect speeds(tab) == ["Trot", "Trot"] and speed_news(tab) == ""
  expect play(tab, [dropped]) == "Trot"
  tab.press_in("Trot", "enter")
  expect play(tab, [dropped, dropped]) == "Trot Walk"
}

test "the count and her speed outlast a reload, and starting over goes back to Trot" {
  set_time_limit(120s)
  tab = open_with(saved())
  expect play(tab, [dropped]) == "Trot"
  tab.reload()
  expect play(tab, [dropped]) == "Walk"
  tab.reload()
  expect speeds(tab) == ["Trot", "Walk"]
  if each(false, true) { tab.press_in("Stroll", "enter") }
  tab.press_in("Start over", "enter")
  tab.press_in("Forget it all", "enter")
  expect speeds(tab) == ["Trot", "Trot"]
}

test "tabs that answer at once share the count, and an answer at her old speed isn't counted" {
  tabs = List.filled_by(4, _ => open_with(saved()))
  for tab in tabs { next_phrase(tab) }
  for gap in [640ms, 1280ms, 640ms, 5s] {
    for tab in tabs { tab.press("space") }
    wait(gap)
  }

  for tab in tabs {
    expect detail(tab).starts_with("You dropped the second “BIG”.")
    expect speeds(tab) == ["Trot", "Walk"] and tab.texts(css(".habits b"))[2] == "4"
  }

  expect tabs.count(tab => speed_news(tab) != "") == 1
  expect play(tabs[0], [dropped_at_walk, dropped_at_walk]) == "Walk Stroll"
}
