// A duet, from her offer to her applause.
import test_tabs { BrowserTab, css, wait }
import ./notebooks { saved }
import ./player {
  Ear, answer, await_verdict, detail, drum, headline, next_phrase, open_with, turn_with,
}
import ./rules/phrase { Figure }
import ./rules/slip { Slip }
import ./sound/speaker { Speaker }

with test_tabs, Speaker = Ear {}

// The player's slots in a duet of Big ape and Coconut.
const part = [8, 10, 12, 13, 14, 24, 25, 26, 28, 30, 32, 34, 36, 37, 38, 40, 42, 44, 45, 46, 48]

// The duet's first slot comes after sixteen that count it in.
fn times(slots: [Int]) -> List<Int> { slots.map(slot => (16 + slot) * 320) }

fn start_duet(bananas: Int = 5) -> BrowserTab {
  tab = open_with(saved(bananas: bananas))

  // The player's notes have a time of 0, and this keeps her first one from having it too.
  wait(1s)
  tab.press_in("Play a duet", "enter")
  tab
}

test "mastering a second figure leads to a duet, with the one button, and then back to lessons" {
  tab = open_with(saved(bananas: 3))
  expect tab.is_visible("Master two figures for a duet") and not tab.is_visible("Play a duet")
  next_phrase(tab)
  answer(tab, [0, 320, 640, 1280, 1920, 2560, 2880, 3200, 3840])
  expect headline(tab) == "You've mastered Coconut!" and tab.is_visible("Play our duet")
  tab.press("space")
  answer(tab, times(part))
  expect headline(tab) == "Flawless. No rhythm, was it?"
  expect detail(tab) == "You landed 21 of your 21 beats."
  tab.press("space")
  expect headline(tab) == "Listen: Nap."
}

test "she asks for a duet again at the fourth figure, and not at the third" {
  (bananas, figure, taps, offer): (Int, Figure, List<Int>, Text) = each(
    (5, :nap, [0, 1280, 2560], "Next"),
    (7, :fruit_salad, [0, 640, 960, 1280, 1920, 2240, 2560], "Play our duet"),
  )

  // The short cure for a dropped beat is its figure twice over, which leaves nothing to luck.
  tab = open_with(
    saved(bananas: bananas, worry: Slip { fault: :dropped, figure, step: 0 }, times: 2)
  )
  next_phrase(tab)
  answer(tab, taps)
  expect headline(tab).starts_with("You've mastered") and tab.texts(css("#pad span")) == [offer]
}

test "the duet leaves out a figure that's still being learned" {
  tab = start_duet()
  expect tab.texts(css(".yours span")).join(" ")
    == "BIG APE CO CO NUT CO CO NUT BIG APE BIG APE CO CO NUT BIG APE CO CO NUT HOO!"
}

test "she says whose turn it is, and the score marks each beat as it goes by" {
  tab = start_duet()
  expect headline(tab) == "Our duet!"
  wait(320ms * 17)
  expect headline(tab) == "Me…"
  drum(tab, [7 * 320, 11 * 320])
  expect headline(tab) == "You!"
  expect tab.texts(css(".landed span")) == ["BIG", "CO"]
    and tab.texts(css(".missed span")) == ["APE"]
  wait(320ms * 21)
  expect headline(tab) == "Together!"
}

test "a duet's dot is on the line at the moment that it's due" {
  set_time_limit(120s)
  (notebook, pulse): (Text, Duration) =
    each((saved(bananas: 4), 320ms), (saved(bananas: 4, speed: :stroll), 480ms))
  tab = open_with(notebook)
  tab.set_frame_rate(25)
  tab.press_in("Play a duet", "enter")
  wait(pulse * 24)
  (dot, line) = (tab.bounding_boxes(css(".yours .beat"))[0], tab.bounding_box(css(".lane .line")))
  expect ((dot.x + dot.width / 2.0) - (line.x + line.width / 2.0)).abs() < 8.0
}

test "a missed beat costs one, and only the thumps that land ring a note" {
  tab = start_duet()
  answer(tab, times((part.filter(slot => slot != 13) + [27]).sorted()))
  expect headline(tab) == "That was music."
  expect detail(tab) == "You landed 20 of your 21 beats, with 1 thump to spare."
  expect tab.texts(css(".recap li")) == ["8/8 Big ape", "12/13 Coconut"]
  expect Speaker.play.calls.count(
    call => call.args.note.sound == :marimba and call.args.note.at == 0
  ) == 20
}

test "it's music from two thirds of the beats, less the thumps to spare" {
  (slots, applause, count): (List<Int>, Text, Text) = each(
    (part[..14], "That was music.", "14 of your 21 beats"),
    (part[..13], "The forest has heard worse.", "13 of your 21 beats"),
    (
      part[..14] + [39],
      "The forest has heard worse.",
      "14 of your 21 beats, with 1 thump to spare",
    ),
  )
  tab = start_duet(bananas: 4)
  answer(tab, times(slots))
  expect headline(tab) == applause and detail(tab) == "You landed {count}."
}

test "a thump lands from 130 ms either side of its beat, and no further" {
  tab = start_duet()
  due = times(part)
  drum(tab, [due[0] - 130, due[1] + 130, due[2] - 131, due[4] + 131])
  expect tab.texts(css(".landed span")) == ["BIG", "APE"]
}

test "sitting a duet out changes nothing in the notebook" {
  tab = start_duet()
  wait(20s)
  await_verdict(tab)
  expect detail(tab) == "You landed 0 of your 21 beats."
  expect tab.count(css(".won")) == 5 and tab.count(css(".habits li")) == 0
}

test "a duet stops when it's told to, or when the tab is hidden" {
  tab = start_duet()
  wait(6s)
  if each(true, false) {
    tab.press_in("Stop the duet", "enter")
  } else {
    tab.hide()
    tab.show()
  }

  notes = Speaker.play.calls.size
  wait(5s)
  expect headline(tab) == "There you are." and Speaker.play.calls.size == notes
}

test "an answer that's left for a duet is never judged" {
  tab = turn_with(saved(bananas: 4))
  drum(tab, [0, 200])
  tab.press_in("Play a duet", "enter")
  expect headline(tab) == "Our duet!"
  wait(20s)
  await_verdict(tab)
  expect tab.count(css(".won")) == 4 and tab.count(css(".habits li")) == 0
}

test "Start over stops a duet, even if the player then keeps their notebook" {
  set_time_limit(120s)
  tab = start_duet(bananas: 4)
  wait(6s)
  tab.press_in("Start over", "enter")
  tab.press("escape")
  notes = Speaker.play.calls.size
  wait(5s)
  expect headline(tab) == "There you are." and Speaker.play.calls.size == notes
  expect tab.count(css(".lane")) == 0 and tab.count(css(".won")) == 4
}

test "a key that bounces is one thump in a duet too" {
  tab = start_duet()
  answer(tab, times(part).flat_map(time => [time, time + 20]))
  expect headline(tab) == "Flawless. No rhythm, was it?"
  expect detail(tab) == "You landed 21 of your 21 beats."
}
