// What listening and judging come to at each speed, in the times at which the player really tapped.
import ./answer { Answer }
import ./phrase { Phrase }
import ./speed { Speed }
import ./steady { are_slots, is_steady, keeps_time }

// This is a little under 65 ms in proportion, since a scaled tempo is rounded to a whole pulse too.
spec fn leeway(speed: Speed) -> Int {
  match speed {
    :trot => 65
    :walk => 75
    :stroll => 90
  }
}

// Whether each of these slots has one tap, near a steady tempo that's within 15% of the playing's.
spec fn keeps_up(answer: Answer, slots: [Int], start: Int, pulse: Int) -> Bool {
  answer.taps.size == slots.size
    and answer.speed.pulse * 85 <= pulse * 100 <= answer.speed.pulse * 115
    and every i in 0..slots.size {
      (answer.taps[i] - slots[i] * pulse - start).abs() <= leeway(answer.speed)
    }
}

// At every speed, a right answer at a slightly different steady tempo is accepted.
pub proof fn steady_is_accepted(phrase: Phrase, answer: Answer, start: Int, pulse: Int) {
  require keeps_up(answer, phrase.beats(), start, pulse)
  claim answer.verdict(phrase).is_accepted()

  stays_steady(answer, phrase.beats(), start, pulse)
}

// At every speed, one missing tap is one dropped beat, and every other tap is paired.
pub proof fn hole_is_one_mistake(
  phrase: Phrase,
  answer: Answer,
  missed: Int,
  start: Int,
  pulse: Int,
) {
  spec beats = phrase.beats()

  require 0 <= missed < beats.size
  require keeps_up(answer, beats[..missed] + beats[missed + 1..], start, pulse)

  spec verdict = answer.verdict(phrase)
  claim verdict.mistakes.size == 1 and verdict.mistakes[0].fault == :dropped
  claim verdict.extras.is_empty() and verdict.pairs.size == answer.taps.size

  stays_steady(answer, beats[..missed] + beats[missed + 1..], start, pulse)
}

// Whether a tap is within 65 ms of its place, or more in proportion at a slower speed.
spec fn is_near(time: Int, place: Int, speed: Speed) -> Bool {
  (time - place).abs() * 320 <= 65 * speed.pulse
}

// At every speed, someone who misses one beat and otherwise keeps steady, at half her tempo or
// quicker, is still being listened to when their next thump comes.
pub proof fn hole_is_waited_out(
  phrase: Phrase,
  answer: Answer,
  missed: Int,
  start: Int,
  pulse: Int,
  next: Int,
) {
  spec beats = phrase.beats()

  require 0 <= missed < beats.size and 0 < pulse <= 2 * answer.speed.pulse

  spec played = beats[..missed] + beats[missed + 1..]

  require answer.taps.size < played.size
  require every i, time in answer.taps { is_near(time, start + played[i] * pulse, answer.speed) }
  require is_near(next, start + played[answer.taps.size] * pulse, answer.speed)

  claim not answer.is_full()
  claim if answer.deadline(phrase) is some(deadline) { next < deadline }

  // Only the tempo's limit matters to the gap that's under way.
  made = answer.taps.size
  prove if made > 0 {
    played[made] * pulse - played[made - 1] * pulse
      <= (played[made] - played[made - 1]) * 2 * answer.speed.pulse
  }
}

// The scaled taps keep to the nearest whole pulse, laid through the middle of the longest phrase.
proof fn stays_steady(answer: Answer, slots: [Int], start: Int, pulse: Int) {
  require slots.size > 0 and are_slots(slots) and keeps_up(answer, slots, start, pulse)
  claim is_steady(slots, answer.scaled())

  (first, hers) = (answer.taps[0], answer.speed.pulse)
  nearest = (pulse * 320 + hers / 2) / hers
  middle = first + ((start + 8 * pulse - first) * 320 + hers / 2).floor_div(hers)
  prove keeps_time(slots, answer.scaled(), middle - 8 * nearest, nearest)
}
