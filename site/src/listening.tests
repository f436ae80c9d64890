// How long she listens to an answer that has a hole in it.
import test_tabs { BrowserTab, css, wait }
import ./player { Ear, answer, detail, drum, headline, next_phrase, once_dropped, open_with }
import ./sound/speaker { Speaker }

with test_tabs, Speaker = Ear {}

fn turn_with(notebook: Str) -> BrowserTab {
  tab = open_with(notebook)
  next_phrase(tab)
  tab
}

test "a slow player who misses one beat is heard out, and has dropped only that beat" {
  (notebook, taps, missed): (Text, List<Int>, Text) = each(
    (once_dropped("nap", 0, bananas: 5), [0, 1600, 4800], "the third “NAP”"),
    (once_dropped("nap", 0, bananas: 5), [0, 2560, 7680], "the third “NAP”"),
    (once_dropped("nap", 0, bananas: 5, speed: "stroll"), [0, 7680], "the second “NAP”"),
    (once_dropped("mango", 0, bananas: 12), [0, 440, 3080, 3520], "“TIP”"),
    (once_dropped("big_ape", 2, bananas: 4), [0, 960, 3840], "“NAP”"),
    ("\{}", [0, 1280, 3840, 5120], "the second “BIG”"),
  )
  tab = turn_with(notebook)
  answer(tab, taps)
  expect detail(tab).starts_with("You dropped {missed}.")
  expect tab.count(css("line")) == taps.size and tab.count(css(".hole")) == 1
  expect tab.texts(css(".dot.wrong")) == ["too slow"]
  expect tab.attribute(css(".track"), "aria-label")?.ends_with("has 2 mistakes.") == true
}

test "an answer that's at most one thump short has a prompt verdict" {
  (taps, within, verdict): (List<Int>, Duration, Text) = each(
    ([0, 640, 1280, 1920, 2560], 800ms, "That's it!"),
    ([0, 640, 1920, 2560], 2400ms, "Aha. Dropped beats."),
  )
  tab = turn_with("\{}")
  drum(tab, taps)
  wait(within)
  expect headline(tab) == verdict
}
