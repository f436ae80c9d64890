// Reads an answer as one odd thump among others that are near hers. This goes by her own tempo,
// with the first tap laid on her first beat.
import ../extra { for_extras }
import ../lineup { Pair }
import ../mistake { Mistake }
import ../phrase { Phrase }
import ../steady { Pace, are_slots, are_times, her_pulse }
import ../timing { Gap, blames_the_tempo, mistimed }
import ../verdict { Verdict, beats_left_over, dropped_beats, no_tap_is_left, paired, pairs_in_turn }

// A tap that's no further than this from her time for its beat is near hers.
const near = 100

// An odd tap may be off by as much as one slot.
const furthest = 320

pub fn blame_odd(phrase: Phrase, taps: [Int]) -> Verdict? {
  spec beats = phrase.beats()
  proved require are_times(taps)
  claim never panics
  claim (result is not none) == has_odd_tap(beats, taps)
  claim if result is some(verdict) {
    every index in 0..taps.size {
      not is_the_odd_tap(beats, taps, index) or blames_the_odd_tap(verdict, phrase, taps, index)
    }
  }

  claim if result is some(verdict) {
    verdict.mistakes.size == 1
      and verdict.is_sound(phrase, taps)
      and blames_the_tempo(verdict.pairs, verdict.mistakes)
  }

  hers = phrase.beats()
  (odd, off) = try find_odd(hers, taps)
  verdict = Verdict {
    mistakes: [mistimed(phrase, Gap { from: hers[odd - 1], to: hers[odd], error: off })],
    pairs: paired(hers, taps),
    extras: [],
    pace: Pace { start: taps[0], pulse: her_pulse },
  }

  // Nothing is left over, and the end taps are near hers, so the answer is within 15% of her time.
  prove pairs_in_turn(hers, taps, verdict.pairs)
  proof no_tap_is_left(taps, verdict.pairs)
  prove beats_left_over(hers, verdict.pairs).size == 0
  prove for_extras(verdict.mistakes).size == 0
  prove dropped_beats(verdict.mistakes).size == 0
  prove hers.has(phrase.last_slot()) and hers[hers.size - 1] >= 4
  prove verdict.pairs[0] == Pair { slot: 0, time: taps[0] }
  prove verdict.pairs[taps.size - 1].slot == hers[hers.size - 1]
  verdict
}

// Finds the odd tap, and how far it is behind her.
fn find_odd(beats: [Int], taps: [Int]) -> (Int, Int)? {
  proved require are_slots(beats) and are_times(taps)
  claim never panics
  claim (result is not none) == has_odd_tap(beats, taps)
  claim if result is some((index, off)) {
    is_the_odd_tap(beats, taps, index) and off == behind_her(beats, taps, index)
  }

  if taps.size != beats.size { return none }
  offs = List.filled_by(taps.size, i => taps[i] - taps[0] - beats[i] * her_pulse)
  index = try offs.find_where(off => off.abs() > near)
  if offs[index + 1..].any(off => off.abs() > near) { return none }
  if index == 0 or index == taps.size - 1 or offs[index].abs() > furthest { return none }
  (index, offs[index])
}

pub spec fn has_odd_tap(beats: [Int], taps: [Int]) -> Bool {
  any index in 0..taps.size { is_the_odd_tap(beats, taps, index) }
}

// Whether each beat has a tap, and this one alone is more than 100 ms off. It isn't the last, and
// it's no more than 320 ms off.
pub spec fn is_the_odd_tap(beats: [Int], taps: [Int], index: Int) -> Bool {
  taps.size == beats.size
    and 0 < index < taps.size - 1
    and 100 < behind_her(beats, taps, index).abs() <= 320
    and every other in 0..taps.size {
      other == index or behind_her(beats, taps, other).abs() <= 100
    }
}

// Whether the verdict blames that tap alone, for the way that it was off. It lays the taps beside
// her beats at her own tempo, so the score has the odd one on the side that she says.
pub spec fn blames_the_odd_tap(verdict: Verdict, phrase: Phrase, taps: [Int], index: Int) -> Bool {
  beats = phrase.beats()
  off = behind_her(beats, taps, index)
  follows_rest = any rest in phrase.rests() { beats[index - 1] < rest < beats[index] }
  pairs_in_turn(beats, taps, verdict.pairs)
    and verdict.pace == Pace { start: taps[0], pulse: 320 }
    and verdict.mistakes.size == 1
    and if off <= -200 and follows_rest {
      verdict.mistakes[0].fault == :rest_cut_short
        and beats[index - 1] < verdict.mistakes[0].slot < beats[index]
    } else {
      verdict.mistakes[0]
        == Mistake { fault: if off < 0 { :early } else { :late }, slot: beats[index] }
    }
}

spec fn behind_her(beats: [Int], taps: [Int], index: Int) -> Int {
  taps[index] - taps[0] - beats[index] * 320
}
