// Runs one show at a time. Times are in milliseconds, on the clock that frames and events share.
import ./acting/show { Hand, Note, Show }
import ./rules/steady { end_of_time }
import ./sound/speaker { Speaker }

// Notes are handed to the speaker this far ahead, so that a late frame can't make one late.
const lookahead = 400

var show = Show()
pub var began = 0
pub var now = 0

// The speaker has been given the show's notes up to here.
var sent_until = 0

pub live elapsed = @now - @began
pub live is_playing = @elapsed < @show.length
pub live pose = @show.pose_at(@elapsed)

pub fn play(take next: Show, time: Int) {
  @show = next
  @began = time
  @now = time
  @sent_until = 0
  Speaker.hush()
  advance_to(time)
}

pub fn advance_to(time: Int) {
  // An event can be stamped with a time before the latest frame, and the clock mustn't go back.
  @now = max(@now, time)

  // If the page has stalled, the notes that it missed are left out, and don't come in a heap.
  for note in @show.notes_between(max(@sent_until, @elapsed - 60), @elapsed + lookahead) {
    Speaker.play(Note { ..note, at: @began + note.at })
  }

  @sent_until = @elapsed + lookahead
}

pub fn whole_ms(time_stamp: F64) -> Int { time_stamp.round().to_int_clamped(0, end_of_time) }

var last_hand = Hand.right
pub live pupil_hand = if thump.running { some(@last_hand) } else { none }

// The player's own thump. Its time has already passed, so it sounds at once.
pub action thump() {
  restart if running

  @last_hand = if @last_hand == :left { :right } else { :left }
  Speaker.play(Note {
    at: 0,
    sound: :small_thump,
    pitch: if @last_hand == :left { 1.0 } else { 1.06 },
  })

  await sleep(130ms)
}

pub fn ring(pitch: F64) { Speaker.play(Note { at: 0, sound: :marimba, pitch }) }
