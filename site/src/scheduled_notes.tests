// Which notes the page hands to the speaker, and when.
import test_tabs { wait }
import ./acting/show { Note, Sound }
import ./notebooks { saved }
import ./player { Ear, answered, await_turn, drum, next_phrase, open_with }
import ./sound/speaker { Speaker }

with test_tabs, Speaker = Ear {}

// The times of the notes of one sound so far, counted from the first.
fn heard(sound: Sound) -> List<Int> {
  notes = Speaker.play.calls.map(call => call.args.note).filter(note => note.sound == sound)
  notes.map(note => note.at - notes[0].at)
}

test "each of her thumps is sent once and on time, however slow the frames are" {
  tab = open_with(saved())
  tab.set_frame_rate(each(4, 60))
  next_phrase(tab)
  expect heard(:thump) == [0, 640, 1280, 1920, 2560]
}

test "the button thumps at once, both on the player's turn and on hers" {
  tab = open_with(saved())
  tab.press("space")
  expect Speaker.wake.calls.size == 1 and heard(:small_thump) == []
  drum(tab, [100])
  await_turn(tab)
  drum(tab, [0, 60])
  expect heard(:small_thump).size == 3
}

test "going on in the middle of her replay silences the rest of it" {
  tab = answered(saved(), [0, 640, 1920, 2560])
  hushes = Speaker.hush.calls.size
  tab.press("space")
  wait(10s)
  expect Speaker.hush.calls.size == hushes + 1 and heard(:whistle) == []
}
