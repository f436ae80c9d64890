// What the figures and the notebook show, and how the notebook is saved.
import test_tabs { css, wait }
import ./notebooks { saved }
import ./player {
  Ear, answer, answered, detail, drum, headline, next_phrase, open_with, speeds, turn_with,
}
import ./rules/samples { dropped_ape }
import ./sound/speaker { Speaker }

with test_tabs, Speaker = Ear {}

test "the figures show what's mastered, what's being learned and each banana" {
  tab = open_with(saved(bananas: 5))
  expect tab.texts(css(".mastered")) == ["Big ape", "Coconut"]
  expect tab.texts(css("[aria-current]")) == ["Nap"]
  expect tab.is_visible("2 of 8 mastered") and tab.count(css(".won")) == 5
  expect tab.count(css("[aria-current] .won")) == 1
    and tab.count(css("[aria-current] .struck")) == 1
}

test "the notebook counts one slip for each wrong answer, and a right one wins a banana" {
  tab = open_with(saved())
  expect tab.count(css(".habits li")) == 0
  wrong: List<List<Int>> = [[0, 640, 1920, 2560], [0, 1280, 2560], [0, 400, 800, 1200, 1600]]
  for taps in wrong {
    next_phrase(tab)
    answer(tab, taps)
  }

  expect tab.texts(css(".habits b")) == ["1", "0", "2", "0", "0"]
  expect tab.texts(css(".worry span:first-child")) == ["Rushing"] and tab.count(css(".won")) == 0
  expect (tab.attribute(css(".worry i"), "style") else "").contains("width: 50%")
  expect tab.texts(css(".plan")) == ["To cure: you rushed in Big ape."]
  next_phrase(tab)

  // Two wrong answers have slowed her to Walk.
  answer(tab, [0, 800, 1600, 2400, 3200])
  expect tab.texts(css(".plan")) == ["Nothing to cure just now."]
  expect tab.count(css(".worry")) == 0 and tab.count(css(".won")) == 1
}

test "of a missing tap and an odd one, both are marked and the first is noted" {
  (taps, said, label, counts) = each(
    ([0, 1280, 1700, 2560], "You dropped the first “APE”.", "early", "0 0 1 0 0"),
    ([0, 440, 1280, 2560], "You pounced on the first “APE”", "early", "1 0 0 0 0"),
    ([0, 840, 1280, 2560], "You kept the first “APE”", "late", "0 1 0 0 0"),
  )
  tab = answered(saved(), taps)
  expect detail(tab).starts_with(said) and tab.texts(css(".habits b")).join(" ") == counts
  expect tab.texts(css(".dot span")) == [label, "dropped"] and tab.count(css(".dot.right")) == 3
}

test "starting over asks first, and doesn't judge the answer that it interrupted" {
  set_time_limit(120s)
  tab = turn_with(saved(bananas: 5))
  drum(tab, [0, 640])
  tab.press_in("Start over", "enter")
  wait(10s)
  tab.press("escape")
  expect headline(tab) == "I'll wait." and tab.is_focused(css("#pad"))
  expect tab.count(css(".won")) == 5 and tab.count(css(".habits li")) == 0

  tab.press_in("Start over", "enter")
  tab.press_in("Forget it all", "space")
  expect headline(tab) == "No rhythm? Nonsense." and tab.count(css(".won")) == 0
}

test "a notebook that can't be read is replaced by a new one" {
  tab = open_with(`{"bananas":99}`)
  expect headline(tab) == "No rhythm? Nonsense." and tab.is_visible("0 of 8 mastered")
}

test "what a saved notebook leaves out is as in a new one" {
  expect headline(open_with("\{}")) == "No rhythm? Nonsense."
  tab = open_with(`{"bananas":5,"pacing":{"speed":"stroll"}}`)
  expect tab.count(css(".won")) == 5 and speeds(tab) == ["Trot", "Stroll"]
}

test "the notebook is saved as this very text" {
  tab = answered(saved(bananas: 2, slips: [dropped_ape]), [0, 640, 1280, 1600, 1920, 2560])

  // This lesson is CO CO NUT BIG APE CO CO NUT HOO!, and the first NUT is dropped.
  next_phrase(tab)
  answer(tab, [0, 320, 1280, 1920, 2560, 2880, 3200, 3840])
  expect tab.stored(:local, "notebook")
    == `{"bananas":3,"slips":[[{"fault":"dropped","figure":"big_ape","step":2},1],[{"fault":"dropped","figure":"coconut","step":2},1]],"worry":{"fault":"dropped","figure":"coconut","step":2},"pacing":{"choice":"trot","speed":"trot","wrongs":1,"rights":0},"crossed_off":[{"fault":"dropped","figure":"big_ape","step":2}]}`
}

test "two tabs write in the same notebook" {
  first = open_with(saved())
  second = open_with(saved())
  next_phrase(first)
  next_phrase(second)
  for _ in 0..5 {
    first.press("space")
    second.press("space")
    wait(640ms)
  }

  wait(2s)
  expect first.texts(css(".mastered")) == ["Big ape"]
    and second.texts(css(".mastered")) == ["Big ape"]
}
