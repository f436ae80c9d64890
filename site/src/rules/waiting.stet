// How long Mabel goes on listening to an answer, with the times as at Trot. She has five reasons to
// wait, and stops when the last of them has run out.
import ./phrase { Phrase }
import ./steady { are_times, her_pulse, is_steady, keeps_time, longest_pulse, steady_fit, wobble }

// A right answer may have an extra thump still to come.
const wait_for_an_extra = 750

// Someone who has thumps still to make may be hesitating, even in a phrase of short gaps.
const wait_for_hesitation = 2300

// The slowest player that she hears out is at half her tempo.
const slowest_pulse = 2 * her_pulse

pub fn deadline_at_trot(phrase: Phrase, taps: [Int]) -> Int? {
  proved require are_times(taps)
  claim never panics
  claim (result is none) == taps.is_empty()

  // She never cuts off a player who is keeping time, however long a hole their missing taps leave.
  // Whichever beat the answer began on, every later beat is due before this.
  claim if result is some(deadline) {
    every start: Int, pulse: Int, began: Int, later: Int {
      not (0 <= began <= later <= phrase.last_slot())
        or not keeps_time([began], [taps[0]], start, pulse)
        or start + later * pulse + wobble < deadline
    }
  }

  // Nor does she cut off a slow one. Any tap may have been an extra, so unless the answer is right
  // already any beat may be next, and she waits for it at as little as half her tempo.
  spec beats = phrase.beats()
  claim if result is some(deadline) and not is_steady(beats, taps) {
    every next in 1..beats.size {
      taps[taps.size - 1] + (beats[next] - beats[next - 1]) * 640 + 2 * 65 < deadline
    }
  }

  // If they miss the next beat and have more to play, she waits out that hole too.
  spec made = taps.size
  claim if result is some(deadline) and made < beats.size - 1 {
    taps[made - 1] + (beats[made + 1] - beats[made - 1]) * 640 + 2 * 65 < deadline
  }

  // She does stop, though, as soon as none of her reasons holds.
  claim if result is some(deadline) { has_reason_to_wait(phrase, taps, deadline) }

  (first, last) = (try taps.first(), try taps.last())
  hers = phrase.beats()
  end_of_right_answer = first + wait_for_slots(phrase.last_slot(), longest_pulse)
  if steady_fit(hers, taps) is not none {
    return max(end_of_right_answer, last + wait_for_an_extra)
  }

  var wait = wait_for_slow_beat(hers)
  to_come = hers.size - taps.size
  if to_come >= 1 { wait = max(wait, wait_for_hesitation) }
  if to_come >= 2 { wait = max(wait, wait_for_missed_beat(hers, taps.size)) }
  max(end_of_right_answer, last + wait)
}

// Any tap may have been an extra, so any of her gaps may be the one that's under way.
fn wait_for_slow_beat(beats: [Int]) -> Int {
  var longest = 0
  for next in 1..beats.size { longest = max(longest, beats[next] - beats[next - 1]) }
  wait_for_slots(longest, slowest_pulse)
}

// After this many taps, the player may miss the next beat and play the one after it.
fn wait_for_missed_beat(beats: [Int], made: Int) -> Int {
  wait_for_slots(beats[made + 1] - beats[made - 1], slowest_pulse)
}

// Just long enough for a thump that's this many slots after another, even if the first was as early
// as a right one can be, and the second as late.
fn wait_for_slots(slots: Int, pulse: Int) -> Int { slots * pulse + 2 * wobble + 1 }

// Whether one of her reasons to wait lasts until this time.
spec fn has_reason_to_wait(phrase: Phrase, taps: [Int], time: Int) -> Bool {
  beats = phrase.beats()
  made = taps.size
  waited = time - taps[made - 1]

  // A right answer may be 15% slow, which is 368 ms a slot.
  could_end_right = time - taps[0] <= just_over(phrase.last_slot(), 368)
  could_add_one = waited <= 750
  could_hesitate = made < beats.size and waited <= 2300

  // Half her tempo is 640 ms a slot. No gap is longer than a Nap's four slots, or 2691 ms.
  could_be_slow = any next in 1..beats.size {
    waited <= just_over(min(beats[next] - beats[next - 1], 4), 640)
  }

  // No hole is longer than two Naps, or 5251 ms.
  could_miss_one =
    made < beats.size - 1 and waited <= just_over(min(beats[made + 1] - beats[made - 1], 8), 640)

  could_end_right
    or if is_steady(beats, taps) {
      could_add_one
    } else {
      could_hesitate or could_be_slow or could_miss_one
    }
}

// A millisecond more than these slots can take, if the thumps at both ends are 65 ms off.
spec fn just_over(slots: Int, pulse: Int) -> Int { slots * pulse + 2 * 65 + 1 }
