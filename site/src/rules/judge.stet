// Mabel's ear. She tries the kindest explanation of an answer first.
import ./extra { are_well_placed, blame_extra, for_extras }
import ./lineup { Pair, line_up }
import ./mistake { Mistake }
import ./odd { behind_her, find_odd, has_odd_tap, is_the_odd_tap }
import ./phrase { Phrase }
import ./steady {
  Fit, Pace, are_slots, are_times, her_pulse, is_rising, is_steady, keeps_time, steady_fit, without,
}
import ./stray { all_but, behind, find_stray, has_two_slips, is_nearer, misses_and_strays }
import ./timing { Gap, blames_the_tempo, explain_timing, mistimed }
import ./verdict {
  Verdict, beats_left_over, dropped_beats, no_tap_is_left, one_beat_is_left, paired, pairs_in_turn,
}

// Whether the taps are a right answer but for this one beat. Someone who misses a beat may leave a
// hole where it was, or may lose count and go straight on.
spec fn lacks_only(beats: [Int], taps: [Int], index: Int) -> Bool {
  0 <= index < beats.size
    and (is_steady(beats[..index] + beats[index + 1..], taps) or skips(beats, taps, index))
}

spec fn skips(beats: [Int], taps: [Int], index: Int) -> Bool {
  0 <= index < beats.size - 1
    and is_steady(
      beats[..index] + beats[index + 1..].map(slot => slot - (beats[index + 1] - beats[index])),
      taps,
    )
}

spec fn has_both_slips(verdict: Verdict, beats: [Int], taps: [Int]) -> Bool {
  any missed in 0..beats.size {
    any stray in 0..taps.size {
      misses_and_strays(beats, taps, missed, stray)
        and blames_only(verdict, beats, taps, missed, stray)
    }
  }
}

// Whether the verdict blames that beat and that tap alone. At its pace the other taps keep time,
// and the stray one really is early or late.
spec fn blames_only(verdict: Verdict, beats: [Int], taps: [Int], missed: Int, stray: Int) -> Bool {
  answered = all_but(beats, missed)
  off = behind(taps[stray], answered[stray], verdict.pace)
  pairs_in_turn(answered, taps, verdict.pairs)
    and keeps_time(
      all_but(answered, stray),
      all_but(taps, stray),
      verdict.pace.start,
      verdict.pace.pulse,
    )
    and verdict.mistakes.size == 2
    and verdict.mistakes[0] == Mistake { fault: :dropped, slot: beats[missed] }
    and verdict.mistakes[1].slot == answered[stray]
    and ((verdict.mistakes[1].fault == :early and off < -65)
      or (verdict.mistakes[1].fault == :late and off > 65))
    and is_nearer(beats, taps, missed, stray, verdict.pace)
}

// Whether the verdict blames that tap alone, for the way that it was off. It lays the taps beside
// her beats at her own tempo, so the score has the odd one on the side that she says.
spec fn blames_the_odd_tap(verdict: Verdict, phrase: Phrase, taps: [Int], index: Int) -> Bool {
  beats = phrase.beats()
  off = behind_her(beats, taps, index)
  follows_rest = any rest in phrase.rests() { beats[index - 1] < rest < beats[index] }
  pairs_in_turn(beats, taps, verdict.pairs)
    and verdict.pace == Pace { start: taps[0], pulse: 320 }
    and verdict.mistakes.size == 1
    and if off <= -200 and follows_rest {
      verdict.mistakes[0].fault == :rest_cut_short
        and beats[index - 1] < verdict.mistakes[0].slot < beats[index]
    } else {
      verdict.mistakes[0]
        == Mistake { fault: if off < 0 { :early } else { :late }, slot: beats[index] }
    }
}

spec fn are_in_time(pairs: [Pair]) -> Bool {
  is_steady(pairs.map(pair => pair.slot), pairs.map(pair => pair.time))
}

pub fn judge(phrase: Phrase, taps: [Int]) -> Verdict {
  proved require are_times(taps)
  spec beats = phrase.beats()

  // Every answer gets a verdict.
  claim never panics
  claim terminates

  // A right answer at a slightly different steady tempo is accepted, and nothing else is.
  claim result.is_accepted() == is_steady(beats, taps)

  // Then each tap is paired with its own beat, and the tempo that she praises is one that fits.
  claim if result.is_accepted() {
    pairs_in_turn(beats, taps, result.pairs)
      and keeps_time(beats, taps, result.pace.start, result.pace.pulse)
  }

  // One missing tap is one mistake, and every tap on either side is paired with its own beat.
  claim if any index in 0..beats.size { lacks_only(beats, taps, index) } {
    result.extras.is_empty() and result.pairs.size == taps.size and any index in 0..beats.size {
      lacks_only(beats, taps, index)
        and result.mistakes == [Mistake { fault: :dropped, slot: beats[index] }]
        and pairs_in_turn(beats[..index] + beats[index + 1..], taps, result.pairs)
    }
  }

  // In a wrong answer with one odd tap and the others near hers, that tap is the only mistake.
  claim every index in 0..taps.size {
    result.is_accepted()
      or not is_the_odd_tap(beats, taps, index)
      or blames_the_odd_tap(result, phrase, taps, index)
  }

  // Nobody who misses one beat and mistimes one tap is charged with more than two mistakes.
  claim if has_two_slips(beats, taps) { result.mistakes.size <= 2 }

  // Where her lineup would find more, she blames just those two. Otherwise its reading stands.
  spec lined_up = diagnose(phrase, taps)
  claim if not result.is_accepted()
      and not has_odd_tap(beats, taps)
      and not (any index in 0..beats.size { lacks_only(beats, taps, index) }) {
    if has_two_slips(beats, taps) and lined_up.mistakes.size > 2 {
      has_both_slips(result, beats, taps)
    } else {
      result == lined_up
    }
  }

  // However she reads the answer, she accounts for every tap and beat, and blames none unfairly.
  claim result.is_sound(phrase, taps)

  // If the paired taps are far from her tempo and don't keep time, and one missing tap isn't why,
  // she says which way they were off.
  claim result.is_accepted()
    or (any index in 0..beats.size { lacks_only(beats, taps, index) })
    or are_in_time(result.pairs)
    or blames_the_tempo(result.pairs, result.mistakes)

  hers = phrase.beats()
  if steady_fit(hers, taps) is some(fit) {
    return Verdict { mistakes: [], pairs: paired(hers, taps), extras: [], pace: fit.pace }
  }

  if (find_hole(hers, taps) else find_skip(hers, taps)) is some((index, fit)) {
    proof one_beat_is_left(hers, index, paired(without(hers, index), taps))
    return Verdict {
      mistakes: [Mistake { fault: :dropped, slot: hers[index] }],
      pairs: paired(without(hers, index), taps),
      extras: [],
      pace: fit.pace,
    }
  }

  // Her lineup goes by the gaps, and a stray tap spoils two of them, so it can settle on a strange
  // tempo and blame good taps. Near her own tempo, she has no need of it.
  if blame_odd(phrase, taps) is some(verdict) { return verdict }

  // With a tap missing too, she looks again before she counts past two mistakes.
  verdict = diagnose(phrase, taps)
  if verdict.mistakes.size <= 2 { return verdict }
  blame_stray(phrase, taps) else verdict
}

// Finds the beat whose absence makes the taps fit best. In an even run of beats, nothing shows
// whether the first was missed or the last, so this goes backward to blame the last.
fn find_hole(beats: [Int], taps: [Int]) -> (Int, Fit)? {
  require beats.size >= 2
  proved require are_slots(beats) and are_times(taps)
  claim never panics
  claim if result is some((index, _)) { lacks_only(beats, taps, index) }
  claim if result is none {
    every index in 0..beats.size { not is_steady(beats[..index] + beats[index + 1..], taps) }
  }

  var best: (Int, Fit)? = none
  for index in reverse 0..beats.size {
    fit = steady_fit(without(beats, index), taps) else continue
    if fit.is_better_than(best.map(found => found.1)) { best = (index, fit) }
  }

  best
}

// Finds a beat that was left out along with the time that it takes.
fn find_skip(beats: [Int], taps: [Int]) -> (Int, Fit)? {
  proved require are_slots(beats) and is_rising(beats) and are_times(taps)
  claim never panics
  claim if result is some((index, _)) { skips(beats, taps, index) }
  claim if result is none {
    every index in 0..beats.size { not skips(beats, taps, index) }
  }

  for index in reverse 0..beats.size - 1 {
    closed_up =
      beats[..index] + beats[index + 1..].map(slot => slot - (beats[index + 1] - beats[index]))
    if steady_fit(closed_up, taps) is some(fit) { return (index, fit) }
  }

  none
}

// Explains an answer as one odd tap among others that are near hers, if it can be.
fn blame_odd(phrase: Phrase, taps: [Int]) -> Verdict? {
  spec beats = phrase.beats()
  proved require are_times(taps)
  claim never panics
  claim (result is not none) == has_odd_tap(beats, taps)
  claim if result is some(verdict) {
    every index in 0..taps.size {
      not is_the_odd_tap(beats, taps, index) or blames_the_odd_tap(verdict, phrase, taps, index)
    }
  }

  claim if result is some(verdict) {
    verdict.mistakes.size == 1
      and verdict.is_sound(phrase, taps)
      and blames_the_tempo(verdict.pairs, verdict.mistakes)
  }

  hers = phrase.beats()
  (odd, off) = try find_odd(hers, taps)
  verdict = Verdict {
    mistakes: [mistimed(phrase, Gap { from: hers[odd - 1], to: hers[odd], error: off })],
    pairs: paired(hers, taps),
    extras: [],
    pace: Pace { start: taps[0], pulse: her_pulse },
  }

  // Nothing is left over, and the end taps are near hers, so the answer is within 15% of her time.
  prove pairs_in_turn(hers, taps, verdict.pairs)
  proof no_tap_is_left(taps, verdict.pairs)
  prove beats_left_over(hers, verdict.pairs).size == 0
  prove for_extras(verdict.mistakes).size == 0
  prove dropped_beats(verdict.mistakes).size == 0
  prove hers.has(0) and hers[0] == 0
  prove hers.has(phrase.last_slot()) and hers[hers.size - 1] >= 4
  prove verdict.pairs[0] == Pair { slot: 0, time: taps[0] }
  prove verdict.pairs[taps.size - 1].slot == hers[hers.size - 1]
  verdict
}

// Explains an answer as one missing tap and one stray one, if it can be.
fn blame_stray(phrase: Phrase, taps: [Int]) -> Verdict? {
  spec beats = phrase.beats()
  proved require are_times(taps)
  proved require every index in 0..beats.size { not lacks_only(beats, taps, index) }
  claim never panics
  claim (result is not none) == has_two_slips(beats, taps)
  claim if result is some(verdict) { has_both_slips(verdict, beats, taps) }
  claim if result is some(verdict) {
    verdict.mistakes.size == 2
      and verdict.is_sound(phrase, taps)
      and blames_the_tempo(verdict.pairs, verdict.mistakes)
  }

  hers = phrase.beats()
  found = try find_stray(hers, taps)
  answered = without(hers, found.missed)
  verdict = Verdict {
    mistakes: [
      Mistake { fault: :dropped, slot: hers[found.missed] },
      Mistake { fault: if found.off < 0 { :early } else { :late }, slot: answered[found.index] },
    ],
    pairs: paired(answered, taps),
    extras: [],
    pace: found.fit.pace,
  }

  // If the stray tap kept time too, the missing one would be all that was wrong.
  prove not lacks_only(hers, taps, found.missed)
  prove not keeps_time(answered, taps, verdict.pace.start, verdict.pace.pulse)
  proof only_the_stray_is_off(answered, taps, found.index, verdict.pace)
  prove pairs_in_turn(answered, taps, verdict.pairs)
  prove blames_only(verdict, hers, taps, found.missed, found.index)

  // Only the missed beat is left over.
  proof one_beat_is_left(hers, found.missed, verdict.pairs)
  proof no_tap_is_left(taps, verdict.pairs)
  prove dropped_beats(verdict.mistakes) == [hers[found.missed]]

  // The end pairs span her whole phrase, so by them too the answer is within 15% of her time.
  prove hers.has(0) and hers[0] == 0
  prove verdict.pairs[0] == Pair { slot: 0, time: taps[0] }
  prove verdict.pairs[taps.size - 1].slot == hers[hers.size - 1]
  verdict
}

proof fn only_the_stray_is_off(beats: [Int], taps: [Int], index: Int, pace: Pace) {
  require 0 <= index < taps.size and beats.size == taps.size
  require keeps_time(all_but(beats, index), all_but(taps, index), pace.start, pace.pulse)
  claim behind(taps[index], beats[index], pace).abs() > 65
    or keeps_time(beats, taps, pace.start, pace.pulse)
}

// Explains an answer that's wrong in some other way than one missing tap.
fn diagnose(phrase: Phrase, taps: [Int]) -> Verdict {
  proved require are_times(taps)
  claim never panics
  claim not result.is_accepted()
  claim result.is_sound(phrase, taps)
  claim are_in_time(result.pairs) or blames_the_tempo(result.pairs, result.mistakes)

  lineup = line_up(phrase.beats(), taps)
  var mistakes = phrase.beats()
    .filter(slot => not lineup.pairs.any(pair => pair.slot == slot))
    .map(slot => Mistake { fault: :dropped, slot })
  for at, time in lineup.extras {
    invariant for_extras(mistakes).size == at
    invariant dropped_beats(mistakes) == beats_left_over(phrase.beats(), lineup.pairs)
    invariant if is_rising(taps) { are_well_placed(mistakes, lineup.pairs, lineup.extras[..at]) }

    mistakes.push(blame_extra(phrase, lineup, time))
  }

  // Once there's something to blame, the taps that are left get the same leeway as a right answer.
  if not mistakes.is_empty() and lineup.steady_pace() is some(pace) {
    return Verdict { mistakes, pairs: lineup.pairs, extras: lineup.extras, pace }
  }

  story = explain_timing(phrase, lineup)

  // A story is only about timing, so it drops no more beats and adds no more thumps.
  prove dropped_beats(story.mistakes).size == 0
  prove dropped_beats(mistakes + story.mistakes) == dropped_beats(mistakes)
  prove for_extras(story.mistakes).size == 0
  prove for_extras(mistakes + story.mistakes) == for_extras(mistakes)

  first = lineup.pairs[0]
  pace = Pace { start: first.time - first.slot * story.pulse, pulse: story.pulse }
  Verdict { mistakes: mistakes + story.mistakes, pairs: lineup.pairs, extras: lineup.extras, pace }
}
