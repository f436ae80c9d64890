// When the player's turn begins, and which thumps are only drumming along with her.
import test_tabs { BrowserTab, css, wait }
import ./notebooks { saved }
import ./player { Ear, answer, detail, drum, headline, open_with }
import ./rules/samples { at_trot }
import ./rules/slip { Slip }
import ./sound/speaker { Speaker }

with test_tabs, Speaker = Ear {}

// These are counted from the press that has her play it.
const first_beat = 1500
const hoo = first_beat + 2560

fn started() -> BrowserTab {
  tab = open_with(saved())
  tab.press("space")
  tab
}

fn from(start: Int, times: [Int]) -> List<Int> { times.map(time => start + time) }

fn headline_after(presses: [Int]) -> Text {
  tab = started()
  answer(tab, presses)
  headline(tab)
}

test "someone who kept still can answer from 150 ms after her HOO!" {
  expect headline_after(from(hoo + each(150, 300), at_trot)) == "That's it!"
}

test "a prompt answer with a missing thump has just that mistake" {
  tab = started()
  answer(tab, from(hoo + 200, [0, 640, 1920, 2560]))
  expect detail(tab).starts_with("You dropped the second “BIG”.")
  expect tab.texts(css(".dot span")) == ["dropped"] and tab.count(css(".dot.right")) == 4
}

test "a prompt thump starts the turn at once" {
  tab = started()
  drum(tab, [hoo + 150])
  expect headline(tab) == "Your turn." and tab.count(css(".dot.unjudged")) == 1
}

test "drumming along late isn't the start of an answer" {
  expect headline_after(from(first_beat + 200, at_trot) + from(hoo + 1000, at_trot)) == "That's it!"
}

test "a thump less than 150 ms after her HOO! is drumming along" {
  expect headline_after([hoo + each(100, 149)] + from(hoo + 1000, at_trot)) == "That's it!"
}

test "a press before her first beat makes no difference" {
  expect headline_after([first_beat - each(500, 1)] + from(hoo + 200, at_trot)) == "That's it!"
}

test "after a thump on her first beat, the turn starts 320 ms after her HOO!" {
  expect headline_after([first_beat] + from(hoo + 320, at_trot)) == "That's it!"
  expect headline_after([first_beat, hoo + 319] + from(hoo + 1000, at_trot)) == "That's it!"
}

test "each playing of a phrase starts afresh" {
  tab = started()
  drum(tab, [first_beat, hoo + 400])
  tab.press_in("Hear it again", "enter")
  answer(tab, from(hoo + 200, at_trot))
  expect headline(tab) == "That's it!"
}

// Has her play a cure of three figures or two, and returns the time of her HOO!
fn start_cure(tab: BrowserTab, is_long: Bool) -> Int {
  slip = Slip { fault: :early, figure: :mango, step: 1 }
  notebook = saved(bananas: 8, worry: slip, times: if is_long { 1 } else { 2 })
  tab.store(:local, "notebook", notebook)
  tab.set_frame_rate(1)
  tab.press("space")
  first_beat + (if is_long { 3840 } else { 2560 })
}

type Prompt = Int where 150 <= it <= 330
type BeforeHer = Int where 1 <= it < first_beat

// A gap that's neither a bounce, nor so long that she could stop listening.
type Gap = Int where 50 <= it <= 700

test "after keeping still, a prompt answer ends just as a later one does" (
  is_long: Bool,
  early_press: BeforeHer?,
  prompt: Prompt,
  gaps: [Gap; 4],
) {
  set_time_limit(120s)
  taps = List.filled_by(5, i => gaps[..i].sum())
  before = if early_press is some(time) { [time] } else { List<Int>() }
  tab = open_with(saved())
  outcomes = [Int(prompt), 2000].map(delay => {
    drum(tab, before + from(start_cure(tab, is_long) + delay, taps))
    wait(8s)
    expect tab.count(css(".dot")) >= taps.size and tab.count(css(".dot.unjudged")) == 0
    (detail(tab), tab.texts(css(".dot")), tab.stored(:local, "notebook"))
  })

  expect outcomes[0] == outcomes[1]
}

// How long after one of her beats a press comes.
type Lag = Int where -330 <= it <= 330

test "whatever is pressed while she plays, the answer has the thumps that the rule gives it" (
  is_long: Bool,
  at_first_beat: Lag?,
  at_hoo: Lag?,
  soon_after: Prompt?,
) {
  set_time_limit(120s)
  tab = open_with(saved())
  end = start_cure(tab, is_long)
  presses = [
    at_first_beat.map(lag => first_beat + lag),
    at_hoo.map(lag => end + lag),
    soon_after.map(lag => end + lag),
    some(end + 1000),
  ]
    .filter_map(time => time)
    .sorted()
  drum(tab, presses)

  is_drumming_along = presses.any(time => first_beat <= time < end + 150)
  turn = end + (if is_drumming_along { 320 } else { 150 })
  var thumps = List<Int>()
  for time in presses {
    if time >= turn and thumps.all(before => time - before >= 50) { thumps.push(time) }
  }

  expect tab.count(css(".dot.unjudged")) == thumps.size
}
