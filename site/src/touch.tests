// A finger that stays on the big button. A browser keeps the page silent until it lifts, so only
// the notes that the speaker is given after that are heard in time.
import test_tabs { BrowserTab, css, wait }
import ./player { Ear, answer, await_turn, headline, open_with, thumps_since }
import ./sound/speaker { Speaker }

with test_tabs, Speaker = Ear {}

// The first phrase is BIG APE BIG APE HOO!
const right = [0, 640, 1280, 1920, 2560]

// Returns how many notes the speaker had been given when the finger lifted.
fn hold(tab: BrowserTab, time: Int) -> Int {
  tab.finger_down(css("#pad"), 100.0, 30.0)
  wait(Duration.from_ms(time))
  notes = Speaker.play.calls.size
  tab.finger_up()
  notes
}

test "however long Start is held, her whole phrase follows, and a copy of it is right" {
  set_time_limit(120s)
  tab = open_with("\{}")
  tab.set_frame_rate(4)
  notes = hold(tab, each(100, 1400, 2000, 3000))
  await_turn(tab)
  expect thumps_since(notes) == right
  answer(tab, right)
  expect headline(tab) == "That's it!"
}
