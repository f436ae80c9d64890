// Reads an answer as a right one with one thump missing.
import ../mistake { Mistake }
import ../phrase { Phrase }
import ../steady { Fit, are_slots, are_times, is_rising, is_steady, steady_fit, without }
import ../verdict { Verdict, one_beat_is_left, paired, pairs_in_turn }

pub fn blame_missing(phrase: Phrase, taps: [Int]) -> Verdict? {
  spec beats = phrase.beats()
  proved require are_times(taps)
  claim never panics
  claim (result is not none) == has_missing_tap(beats, taps)
  claim if result is some(verdict) { blames_the_missing_tap(verdict, beats, taps) }
  claim if result is some(verdict) { verdict.is_sound(phrase, taps) }

  hers = phrase.beats()
  (index, fit) = try (find_hole(hers, taps) else find_skip(hers, taps))
  proof one_beat_is_left(hers, index, paired(without(hers, index), taps))
  Verdict {
    mistakes: [Mistake { fault: :dropped, slot: hers[index] }],
    pairs: paired(without(hers, index), taps),
    extras: [],
    pace: fit.pace,
  }
}

// Finds the beat whose absence makes the taps fit best. In an even run of beats, nothing shows
// whether the first was missed or the last, so this goes backward to blame the last.
fn find_hole(beats: [Int], taps: [Int]) -> (Int, Fit)? {
  require beats.size >= 2
  proved require are_slots(beats) and are_times(taps)
  claim never panics
  claim if result is some((index, _)) { lacks_only(beats, taps, index) }
  claim if result is none {
    every index in 0..beats.size { not is_steady(beats[..index] + beats[index + 1..], taps) }
  }

  var best: (Int, Fit)? = none
  for index in reverse 0..beats.size {
    fit = steady_fit(without(beats, index), taps) else continue
    if fit.is_better_than(best.map(found => found.1)) { best = (index, fit) }
  }

  best
}

// Finds a beat that was left out along with the time that it takes.
fn find_skip(beats: [Int], taps: [Int]) -> (Int, Fit)? {
  proved require are_slots(beats) and is_rising(beats) and are_times(taps)
  claim never panics
  claim if result is some((index, _)) { skips(beats, taps, index) }
  claim if result is none {
    every index in 0..beats.size { not skips(beats, taps, index) }
  }

  for index in reverse 0..beats.size - 1 {
    closed_up =
      beats[..index] + beats[index + 1..].map(slot => slot - (beats[index + 1] - beats[index]))
    if steady_fit(closed_up, taps) is some(fit) { return (index, fit) }
  }

  none
}

pub spec fn has_missing_tap(beats: [Int], taps: [Int]) -> Bool {
  any index in 0..beats.size { lacks_only(beats, taps, index) }
}

// Whether the taps are a right answer but for this one beat. Someone who misses a beat may leave a
// hole where it was, or may lose count and go straight on.
pub spec fn lacks_only(beats: [Int], taps: [Int], index: Int) -> Bool {
  0 <= index < beats.size
    and (is_steady(beats[..index] + beats[index + 1..], taps) or skips(beats, taps, index))
}

spec fn skips(beats: [Int], taps: [Int], index: Int) -> Bool {
  0 <= index < beats.size - 1
    and is_steady(
      beats[..index] + beats[index + 1..].map(slot => slot - (beats[index + 1] - beats[index])),
      taps,
    )
}

// Whether the verdict blames just a beat whose absence explains the answer, and pairs the taps with
// the other beats in turn.
pub spec fn blames_the_missing_tap(verdict: Verdict, beats: [Int], taps: [Int]) -> Bool {
  verdict.extras.is_empty() and verdict.pairs.size == taps.size and any index in 0..beats.size {
    lacks_only(beats, taps, index)
      and verdict.mistakes == [Mistake { fault: :dropped, slot: beats[index] }]
      and pairs_in_turn(beats[..index] + beats[index + 1..], taps, verdict.pairs)
  }
}
