// How long she listens to an answer that has a hole in it.
import test_tabs { BrowserTab, css, wait }
import ./notebooks { saved }
import ./player { Ear, answer, answered, drum, headline, place, ties, turn_with }
import ./rules/samples { dropped_ape, dropped_nap }
import ./rules/slip { Slip }
import ./rules/speed { Speed }
import ./sound/speaker { Speaker }

with test_tabs, Speaker = Ear {}

const dropped_man = Slip { fault: :dropped, figure: :mango, step: 0 }

// Which of her beats, counted from 0, have no line to a thump on the score.
fn untied_beats(tab: BrowserTab) -> List<Int> {
  tied = ties(tab).map(((hers, _)) => hers)
  List
    .filled_by(tab.count(css(".beat")), i => i)
    .filter(i => not tied.has(place(tab, ".beat", i, "style")))
}

test "a slow player who misses one beat is heard out, and has dropped only that beat" {
  (notebook, taps, missed): (Text, List<Int>, Int) = each(
    (saved(bananas: 5, slips: [dropped_nap]), [0, 1600, 4800], 2),
    (saved(bananas: 5, slips: [dropped_nap]), [0, 2560, 7680], 2),
    (saved(bananas: 5, slips: [dropped_nap], speed: :stroll), [0, 7680], 1),
    (saved(bananas: 12, slips: [dropped_man]), [0, 440, 3080, 3520], 2),
    (saved(bananas: 4, slips: [dropped_ape]), [0, 960, 3840], 2),
    (saved(), [0, 1280, 3840, 5120], 2),
  )
  tab = answered(notebook, taps)
  expect untied_beats(tab) == [missed]
  expect tab.count(css("line")) == taps.size and tab.count(css(".hole")) == 1
  expect tab.texts(css(".dot.wrong")) == ["too slow"]
  expect tab.attribute(css(".track"), "aria-label")?.ends_with("has 2 mistakes.") == true
}

test "an answer that's at most one thump short has a prompt verdict" {
  (taps, within, verdict): (List<Int>, Duration, Text) = each(
    ([0, 640, 1280, 1920, 2560], 800ms, "That's it!"),
    ([0, 640, 1920, 2560], 2400ms, "Aha. Dropped beats."),
  )
  tab = turn_with(saved())
  drum(tab, taps)
  wait(within)
  expect headline(tab) == verdict
}

test "in a slow answer with a hole, she names the mistake that she places first" {
  (speed, lesson, taps, verdict, plan): (Speed, Text, List<Int>, Text, Text) = each(
    (:trot, "Nap Nap Nap", [0, 1600, 4800], "Aha. Dragging.", "dragged"),
    (:stroll, "Nap Nap", [0, 7680], "Aha. Dropped beats.", "dropped a beat"),
  )
  tab = turn_with(saved(bananas: 5, slips: [dropped_nap], speed: speed))
  expect tab.texts(css(".band")).join(" ") == lesson
  answer(tab, taps)
  expect headline(tab) == verdict and tab.texts(css(".plan")) == ["To cure: you {plan} in Nap."]
}

test "she waits after a lone thump as she would for a hole, and then notes nothing" {
  (notebook, still_waiting): (Text, Duration) =
    each((saved(), 3000ms), (saved(bananas: 5, slips: [dropped_nap]), 5200ms))
  tab = turn_with(notebook)
  before = tab.stored(:local, "notebook")
  drum(tab, [0])
  wait(still_waiting)
  expect headline(tab) == "Your turn."
  wait(150ms)
  expect headline(tab) == "Just the one?" and tab.stored(:local, "notebook") == before
}
