// Reads an answer as a right one but for two mistakes, which are a missing thump and an odd one.
import ./missing { has_missing_tap, lacks_only }
import ../lineup { Pair }
import ../mistake { Mistake }
import ../phrase { Phrase }
import ../steady {
  Fit, Pace, are_slots, are_times, end_of_time, is_steady, keeps_time, longest_pulse,
  shortest_pulse, steady_fit, without,
}
import ../timing { blames_the_tempo }
import ../verdict {
  Verdict, dropped_beats, no_tap_is_left, one_beat_is_left, paired, pairs_in_turn,
}

pub fn blame_missing_and_odd(phrase: Phrase, taps: [Int]) -> Verdict? {
  spec beats = phrase.beats()
  proved require are_times(taps)
  proved require not has_missing_tap(beats, taps)
  claim never panics
  claim (result is not none) == has_missing_and_odd(beats, taps)
  claim if result is some(verdict) { blames_missing_and_odd(verdict, beats, taps) }
  claim if result is some(verdict) {
    verdict.mistakes.size == 2
      and verdict.is_sound(phrase, taps)
      and blames_the_tempo(verdict.pairs, verdict.mistakes)
  }

  hers = phrase.beats()
  found = try best_candidate(hers, taps)
  answered = without(hers, found.missed)
  verdict = Verdict {
    mistakes: [
      Mistake { fault: :dropped, slot: hers[found.missed] },
      Mistake { fault: if found.off < 0 { :early } else { :late }, slot: answered[found.odd] },
    ],
    pairs: paired(answered, taps),
    extras: [],
    pace: found.fit.pace,
  }

  // If the odd tap kept time too, the missing one would be all that was wrong.
  prove not lacks_only(hers, taps, found.missed)
  prove not keeps_time(answered, taps, verdict.pace.start, verdict.pace.pulse)
  proof only_the_odd_tap_is_off(answered, taps, found.odd, verdict.pace)
  prove pairs_in_turn(answered, taps, verdict.pairs)
  prove blames_only(verdict, hers, taps, found.missed, found.odd)

  // Only the missed beat is left over.
  proof one_beat_is_left(hers, found.missed, verdict.pairs)
  proof no_tap_is_left(taps, verdict.pairs)
  prove dropped_beats(verdict.mistakes) == [hers[found.missed]]

  // The end pairs span her whole phrase, so by them too the answer is within 15% of her time.
  prove hers.has(0) and hers[0] == 0
  prove verdict.pairs[0] == Pair { slot: 0, time: taps[0] }
  prove verdict.pairs[taps.size - 1].slot == hers[hers.size - 1]
  verdict
}

// The tap at `odd` is `off` ms behind its beat, at the pace that the other taps fit if the beat
// at `missed` has none.
data Candidate { missed: Int, odd: Int, fit: Fit, off: Int }
  where -3 * end_of_time <= off <= 3 * end_of_time

spec fn Candidate.explains(self, beats: [Int], taps: [Int]) -> Bool {
  answered = all_but(beats, @missed)
  is_right_but_for(beats, taps, @missed, @odd)
    and @fit == steady_fit(all_but(answered, @odd), all_but(taps, @odd))
    and @off == taps[@odd] - answered[@odd] * @fit.pace.pulse - @fit.pace.start
}

// Finds the inner beat and the inner tap without which the others fit best. Where the tap could be
// for either of two beats the others fit alike, and the nearer beat wins.
fn best_candidate(beats: [Int], taps: [Int]) -> Candidate? {
  require beats.size >= 2
  proved require are_slots(beats) and are_times(taps)
  claim never panics
  claim (result is not none) == has_missing_and_odd(beats, taps)
  claim if result is some(candidate) {
    candidate.explains(beats, taps)
      and is_nearer(beats, taps, candidate.missed, candidate.odd, candidate.fit.pace)
  }

  if taps.size != beats.size - 1 { return none }
  (length, taken) = (beats[beats.size - 1], taps[taps.size - 1] - taps[0])
  if not (length * shortest_pulse <= taken <= length * longest_pulse) { return none }

  var found = List<Candidate>()
  for missed in 1..beats.size - 1 {
    answered = without(beats, missed)
    for odd in 1..taps.size - 1 {
      // What's been found is all the candidates so far that fit, and no others.
      invariant every candidate in found { candidate.explains(beats, taps) }
      invariant every m in 0..=missed, i in 0..taps.size {
        (m == missed and i >= odd)
          or not is_right_but_for(beats, taps, m, i)
          or any candidate in found { candidate.missed == m and candidate.odd == i }
      }

      fit = steady_fit(without(answered, odd), without(taps, odd)) else continue
      off = taps[odd] - answered[odd] * fit.pace.pulse - fit.pace.start
      found.push(Candidate { missed, odd, fit, off })
    }
  }

  best = try found.min_by(candidate => (candidate.fit.error, candidate.off.abs()))

  // If the missed beat is next to the tap's own, the candidate that swaps the two was found as
  // well.
  spec other = 2 * best.odd + 1 - best.missed
  proof either_leaves_the_same(beats, best.odd)
  prove best.explains(beats, taps)
  prove if best.odd <= best.missed <= best.odd + 1 {
    is_right_but_for(beats, taps, other, best.odd)
      and all_but(beats, other)[best.odd] == beats[best.missed]
  }

  prove if best.odd <= best.missed <= best.odd + 1 {
    any rival in found {
      rival.missed == other and rival.odd == best.odd and rival.fit == best.fit
    }
  }

  best
}

pub spec fn has_missing_and_odd(beats: [Int], taps: [Int]) -> Bool {
  any missed in 0..beats.size {
    any odd in 0..taps.size { is_right_but_for(beats, taps, missed, odd) }
  }
}

// Whether the taps go from her first beat to her last in 85% to 115% of her time, and are a right
// answer but for the beat at `missed`, which has no tap, and the tap at `odd`, which may be off.
// Taps answer beats in order, so the odd one has a beat of its own between its neighbors' beats.
spec fn is_right_but_for(beats: [Int], taps: [Int], missed: Int, odd: Int) -> Bool {
  taps.size == beats.size - 1
    and 0 < missed < beats.size - 1
    and 0 < odd < taps.size - 1
    and lasts_about(beats[beats.size - 1] * 320, taps[taps.size - 1] - taps[0])
    and is_steady(all_but(all_but(beats, missed), odd), all_but(taps, odd))
}

spec fn lasts_about(hers: Int, taken: Int) -> Bool { hers * 85 <= taken * 100 <= hers * 115 }

pub spec fn blames_missing_and_odd(verdict: Verdict, beats: [Int], taps: [Int]) -> Bool {
  any missed in 0..beats.size {
    any odd in 0..taps.size {
      is_right_but_for(beats, taps, missed, odd) and blames_only(verdict, beats, taps, missed, odd)
    }
  }
}

// Whether the verdict blames that beat and that tap alone. At its pace the other taps keep time,
// and the odd one really is early or late.
spec fn blames_only(verdict: Verdict, beats: [Int], taps: [Int], missed: Int, odd: Int) -> Bool {
  answered = all_but(beats, missed)
  off = behind(taps[odd], answered[odd], verdict.pace)
  pairs_in_turn(answered, taps, verdict.pairs)
    and keeps_time(
      all_but(answered, odd),
      all_but(taps, odd),
      verdict.pace.start,
      verdict.pace.pulse,
    )
    and verdict.mistakes.size == 2
    and verdict.mistakes[0] == Mistake { fault: :dropped, slot: beats[missed] }
    and verdict.mistakes[1].slot == answered[odd]
    and ((verdict.mistakes[1].fault == :early and off < -65)
      or (verdict.mistakes[1].fault == :late and off > 65))
    and is_nearer(beats, taps, missed, odd, verdict.pace)
}

// If the missed beat is next to the odd tap's own, the tap could be a try at either.
spec fn is_nearer(beats: [Int], taps: [Int], missed: Int, odd: Int, pace: Pace) -> Bool {
  not (odd <= missed <= odd + 1)
    or behind(taps[odd], all_but(beats, missed)[odd], pace).abs()
      <= behind(taps[odd], beats[missed], pace).abs()
}

spec fn behind(time: Int, slot: Int, pace: Pace) -> Int { time - slot * pace.pulse - pace.start }

spec fn all_but(numbers: [Int], index: Int) -> [Int] { numbers[..index] + numbers[index + 1..] }

proof fn only_the_odd_tap_is_off(beats: [Int], taps: [Int], index: Int, pace: Pace) {
  require 0 <= index < taps.size and beats.size == taps.size
  require keeps_time(all_but(beats, index), all_but(taps, index), pace.start, pace.pulse)
  claim behind(taps[index], beats[index], pace).abs() > 65
    or keeps_time(beats, taps, pace.start, pace.pulse)
}

proof fn either_leaves_the_same(beats: [Int], index: Int) {
  require 0 <= index < beats.size - 1
  claim all_but(all_but(beats, index), index) == all_but(all_but(beats, index + 1), index)
}
