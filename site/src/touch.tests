// A finger that stays on the big button. A browser keeps the page silent until it lifts, so only
// the notes that the speaker is given after that are heard in time.
import test_tabs { BrowserTab, css, wait }
import ./notebooks { saved }
import ./player { Ear, answer, await_turn, headline, next_phrase, open_with, thumps_since }
import ./rules/samples { at_trot }
import ./sound/speaker { Speaker }

with test_tabs, Speaker = Ear {}

// Returns how many notes the speaker had been given when the finger lifted.
fn hold(tab: BrowserTab, time: Int) -> Int {
  tab.finger_down(css("#pad"), 100.0, 30.0)
  wait(Duration.from_ms(time))
  notes = Speaker.play.calls.size
  tab.finger_up()
  notes
}

test "however long Start is held, her whole phrase follows, and a copy of it is right" {
  set_time_limit(120s)
  tab = open_with(saved())
  tab.set_frame_rate(4)
  notes = hold(tab, each(100, 1400, 2000, 3000))
  await_turn(tab)
  expect thumps_since(notes) == at_trot
  answer(tab, at_trot)
  expect headline(tab) == "That's it!"
}

// What the button can say when it will have her play a phrase.
type Offer = start | next | cure | carry_on

fn offering(offer: Offer) -> BrowserTab {
  tab = open_with(saved())
  tab.set_frame_rate(4)
  if offer != :start { next_phrase(tab) }
  match offer {
    :start => {}
    :next => answer(tab, at_trot)
    :cure => answer(tab, [0, 640, 1920, 2560])
    :carry_on => {
      tab.hide()
      tab.show()
    }
  }

  tab
}

test "whenever the button has her play, her whole phrase comes after the finger lifts" {
  set_time_limit(120s)
  tab = offering(each(Offer.start, :next, :cure, :carry_on))

  // These last until her first thump would be sent, and until her whole phrase would be over.
  notes = hold(tab, each(1101, 7000))
  await_turn(tab)
  expect thumps_since(notes) == List.filled_by(tab.count(css(".beat")), i => i * 640)
  expect tab.count(css(".dot")) == 0
}

test "a duet's count-in comes after the finger lifts too" {
  set_time_limit(120s)
  tab = open_with(saved(bananas: 3))
  tab.set_frame_rate(4)
  next_phrase(tab)
  answer(tab, thumps_since(0))
  notes = hold(tab, 3000)
  wait(4s)
  expect headline(tab) == "Our duet!"
  expect Speaker.play.calls[..notes].all(call => call.args.note.sound != :shaker)
}

test "a thump sounds and counts as the finger lands, and its lifting does nothing" {
  set_time_limit(120s)
  tab = offering(:start)
  next_phrase(tab)

  // The last one is held until the button would go on from her verdict.
  for i, time in [30, 600, 250, 450, 4000] {
    tab.finger_down(css("#pad"), 100.0, 30.0)
    expect Speaker.play.calls.count(call => call.args.note.sound == :small_thump) == i + 1
    wait(Duration.from_ms(time))
    tab.finger_up()
    wait(Duration.from_ms(max(0, 640 - time)))
  }

  expect headline(tab) == "That's it!"
}

test "an interrupted touch starts nothing, and two fingers or a finger and a key start her once" {
  set_time_limit(120s)
  tab = offering(:start)
  tab.finger_down(css("#pad"), 100.0, 30.0)
  tab.cancel_touch()
  wait(2s)
  expect headline(tab) == "No rhythm? Nonsense."

  tab.finger_down(css("#pad"), 100.0, 30.0)
  if each(true, false) {
    tab.finger_down(css("#pad"), 150.0, 30.0, finger: 2)
    tab.finger_up(finger: 2)
  } else {
    tab.press("space")
  }

  wait(2s)
  tab.finger_up()
  await_turn(tab)
  expect thumps_since(0) == at_trot and Speaker.play.calls.size == at_trot.size
}
