// Mabel's ear. She tries the kindest explanation of an answer first.
import ./lineup { Lineup, Pair, are_drawn_from, are_in_order, line_up, taps_left_over }
import ./mistake { Mistake }
import ./odd { behind_her, find_odd, has_odd_tap, is_the_odd_tap }
import ./phrase { Phrase }
import ./steady {
  Fit, Pace, are_slots, are_times, her_pulse, is_rising, is_steady, keeps_time, steady_fit, without,
}
import ./stray { all_but, behind, find_stray, has_two_slips, is_nearer, misses_and_strays }
import ./timing { Gap, blames_the_tempo, explain_timing, mistimed, never_blames_the_opposite }

// `extras` are the times of the taps that answer no beat. `pace` lays the taps beside her beats.
pub data Verdict { mistakes: List<Mistake>, pairs: List<Pair>, extras: List<Int>, pace: Pace }

pub fn Verdict.is_accepted(self) -> Bool { @mistakes.is_empty() }

// Whether the taps are a right answer but for this one beat. Someone who misses a beat may leave a
// hole where it was, or may lose count and go straight on.
spec fn lacks_only(beats: [Int], taps: [Int], index: Int) -> Bool {
  0 <= index < beats.size
    and (is_steady(beats[..index] + beats[index + 1..], taps) or skips(beats, taps, index))
}

spec fn skips(beats: [Int], taps: [Int], index: Int) -> Bool {
  0 <= index < beats.size - 1
    and is_steady(
      beats[..index] + beats[index + 1..].map(slot => slot - (beats[index + 1] - beats[index])),
      taps,
    )
}

spec fn Verdict.has_both_slips(self, beats: [Int], taps: [Int]) -> Bool {
  any missed in 0..beats.size {
    any stray in 0..taps.size {
      misses_and_strays(beats, taps, missed, stray) and @blames_only(beats, taps, missed, stray)
    }
  }
}

// Whether the verdict blames that beat and that tap alone. At its pace the other taps keep time,
// and the stray one really is early or late.
spec fn Verdict.blames_only(self, beats: [Int], taps: [Int], missed: Int, stray: Int) -> Bool {
  answered = all_but(beats, missed)
  off = behind(taps[stray], answered[stray], @pace)
  pairs_in_turn(answered, taps, @pairs)
    and keeps_time(all_but(answered, stray), all_but(taps, stray), @pace.start, @pace.pulse)
    and @mistakes.size == 2
    and @mistakes[0] == Mistake { fault: :dropped, slot: beats[missed] }
    and @mistakes[1].slot == answered[stray]
    and ((@mistakes[1].fault == :early and off < -65) or (@mistakes[1].fault == :late and off > 65))
    and is_nearer(beats, taps, missed, stray, @pace)
}

// Whether the verdict blames that tap alone, for the way that it was off. It lays the taps beside
// her beats at her own tempo, so the score has the odd one on the side that she says.
spec fn Verdict.blames_the_odd_tap(self, phrase: Phrase, taps: [Int], index: Int) -> Bool {
  beats = phrase.beats()
  off = behind_her(beats, taps, index)
  follows_rest = any rest in phrase.rests() { beats[index - 1] < rest < beats[index] }
  pairs_in_turn(beats, taps, @pairs)
    and @pace == Pace { start: taps[0], pulse: 320 }
    and @mistakes.size == 1
    and if off <= -200 and follows_rest {
      @mistakes[0].fault == :rest_cut_short and beats[index - 1] < @mistakes[0].slot < beats[index]
    } else {
      @mistakes[0] == Mistake { fault: if off < 0 { :early } else { :late }, slot: beats[index] }
    }
}

spec fn are_in_time(pairs: [Pair]) -> Bool {
  is_steady(pairs.map(pair => pair.slot), pairs.map(pair => pair.time))
}

// Whether the first tap is paired with the first of these beats, and so on to the last.
spec fn pairs_in_turn(beats: [Int], taps: [Int], pairs: [Pair]) -> Bool {
  pairs.map(pair => pair.slot) == beats and pairs.map(pair => pair.time) == taps
}

spec fn beats_left_over(beats: [Int], pairs: [Pair]) -> [Int] {
  beats.filter(slot => every pair in pairs { pair.slot != slot })
}

spec fn extra_count(mistakes: [Mistake]) -> Int {
  mistakes.count(mistake => mistake.fault is :extra | :rest_filled)
}

spec fn for_extras(mistakes: [Mistake]) -> [Mistake] {
  mistakes.filter(mistake => mistake.fault is :extra | :rest_filled)
}

spec fn dropped_beats(mistakes: [Mistake]) -> [Int] {
  mistakes.filter(mistake => mistake.fault == :dropped).map(mistake => mistake.slot)
}

// Whether each tap that has no beat is an extra and one mistake, and each beat that has no tap is
// dropped once.
spec fn Verdict.blames_the_unpaired(self, beats: [Int], taps: [Int]) -> Bool {
  @extras == taps_left_over(taps, @pairs)
    and extra_count(@mistakes) == @extras.size
    and dropped_beats(@mistakes) == beats_left_over(beats, @pairs)
}

// Whether a thump came after every paired beat that's before this rest, and before all the others.
spec fn is_during(time: Int, rest: Int, pairs: [Pair]) -> Bool {
  every pair in pairs {
    if pair.slot < rest { pair.time <= time } else { time < pair.time }
  }
}

spec fn are_really_filled(mistakes: [Mistake], pairs: [Pair], extras: [Int]) -> Bool {
  every mistake in mistakes {
    mistake.fault != :rest_filled or any time in extras { is_during(time, mistake.slot, pairs) }
  }
}

// Whether a thump is less than 160 ms before this pair's, and nearer to it than to the one before.
// One that's before the first pair has nowhere else to go.
spec fn leads_into(time: Int, pairs: [Pair], index: Int) -> Bool {
  ahead = pairs[index].time - time
  ahead > 0 and (index == 0 or (ahead < 160 and ahead < time - pairs[index - 1].time))
}

// An extra thump belongs to the pair that it leads into, and otherwise to the last one before it.
spec fn belongs_to(time: Int, pairs: [Pair], index: Int) -> Bool {
  leads_into(time, pairs, index)
    or (pairs[index].time <= time
      and (index == pairs.size - 1
        or (time < pairs[index + 1].time and not leads_into(time, pairs, index + 1))))
}

// Whether no paired thump within 160 ms of this time is nearer to it than that pair's.
spec fn has_none_nearer(time: Int, pairs: [Pair], index: Int) -> Bool {
  every other in pairs {
    (time - other.time).abs() >= min(160, (time - pairs[index].time).abs())
  }
}

spec fn is_well_placed(mistake: Mistake, time: Int, pairs: [Pair]) -> Bool {
  mistake.fault == :rest_filled or any index in 0..pairs.size {
    pairs[index].slot == mistake.slot
      and belongs_to(time, pairs, index)
      and has_none_nearer(time, pairs, index)
  }
}

// The mistakes for the extra thumps are in the order of those thumps.
spec fn are_well_placed(mistakes: [Mistake], pairs: [Pair], extras: [Int]) -> Bool {
  blamed = for_extras(mistakes)
  blamed.size == extras.size
    and every i in 0..extras.size { is_well_placed(blamed[i], extras[i], pairs) }
}

pub fn judge(phrase: Phrase, taps: [Int]) -> Verdict {
  proved require are_times(taps)
  spec beats = phrase.beats()

  // Every answer gets a verdict.
  claim never panics
  claim terminates

  // A right answer at a slightly different steady tempo is accepted, and nothing else is.
  claim result.is_accepted() == is_steady(beats, taps)

  // Then each tap is paired with its own beat, and the tempo that she praises is one that fits.
  claim if result.is_accepted() {
    pairs_in_turn(beats, taps, result.pairs)
      and keeps_time(beats, taps, result.pace.start, result.pace.pulse)
  }

  // One missing tap is one mistake, and every tap on either side is paired with its own beat.
  claim if any index in 0..beats.size { lacks_only(beats, taps, index) } {
    result.extras.is_empty() and result.pairs.size == taps.size and any index in 0..beats.size {
      lacks_only(beats, taps, index)
        and result.mistakes == [Mistake { fault: :dropped, slot: beats[index] }]
        and pairs_in_turn(beats[..index] + beats[index + 1..], taps, result.pairs)
    }
  }

  // In a wrong answer with one odd tap and the others near hers, that tap is the only mistake.
  claim every index in 0..taps.size {
    result.is_accepted()
      or not is_the_odd_tap(beats, taps, index)
      or result.blames_the_odd_tap(phrase, taps, index)
  }

  // Nobody who misses one beat and mistimes one tap is charged with more than two mistakes.
  claim if has_two_slips(beats, taps) { result.mistakes.size <= 2 }

  // Where her lineup would find more, she blames just those two. Otherwise its reading stands.
  spec lined_up = diagnose(phrase, taps)
  claim if not result.is_accepted()
      and not has_odd_tap(beats, taps)
      and not (any index in 0..beats.size { lacks_only(beats, taps, index) }) {
    if has_two_slips(beats, taps) and lined_up.mistakes.size > 2 {
      result.has_both_slips(beats, taps)
    } else {
      result == lined_up
    }
  }

  // The pairs are her beats and the player's taps, in order and once each. Every other tap is an
  // extra, and every other beat is dropped.
  claim are_drawn_from(result.pairs, beats, taps) and result.blames_the_unpaired(beats, taps)
  claim if is_rising(taps) { are_in_order(result.pairs) }

  // She blames only beats and rests that the phrase has.
  claim every mistake in result.mistakes { mistake.lies_in(phrase) }

  // Nobody is told that they thumped in a rest unless they thumped between the beats around it.
  claim if is_rising(taps) {
    are_really_filled(result.mistakes, result.pairs, result.extras)
  }

  // Any other extra thump is blamed on the beat that it belongs to. So nobody who hits a beat twice
  // is blamed for a beat that's further off.
  claim if is_rising(taps) {
    are_well_placed(result.mistakes, result.pairs, result.extras)
  }

  // Nobody who played much faster than she did has dragged, and nobody much slower has rushed.
  claim never_blames_the_opposite(result.pairs, result.mistakes)

  // If such taps don't keep time, and one missing tap isn't why, she says which way they were off.
  claim result.is_accepted()
    or (any index in 0..beats.size { lacks_only(beats, taps, index) })
    or are_in_time(result.pairs)
    or blames_the_tempo(result.pairs, result.mistakes)

  hers = phrase.beats()
  if steady_fit(hers, taps) is some(fit) {
    return Verdict { mistakes: [], pairs: paired(hers, taps), extras: [], pace: fit.pace }
  }

  if (find_hole(hers, taps) else find_skip(hers, taps)) is some((index, fit)) {
    proof one_beat_is_left(hers, index, paired(without(hers, index), taps))
    return Verdict {
      mistakes: [Mistake { fault: :dropped, slot: hers[index] }],
      pairs: paired(without(hers, index), taps),
      extras: [],
      pace: fit.pace,
    }
  }

  // Her lineup goes by the gaps, and a stray tap spoils two of them, so it can settle on a strange
  // tempo and blame good taps. Near her own tempo, she has no need of it.
  if blame_odd(phrase, taps) is some(verdict) { return verdict }

  // With a tap missing too, she looks again before she counts past two mistakes.
  verdict = diagnose(phrase, taps)
  if verdict.mistakes.size <= 2 { return verdict }
  blame_stray(phrase, taps) else verdict
}

// If every beat but one is paired in turn, that one is all that's left over.
proof fn one_beat_is_left(beats: [Int], index: Int, pairs: [Pair]) {
  require is_rising(beats) and 0 <= index < beats.size
  require pairs.map(pair => pair.slot) == beats[..index] + beats[index + 1..]
  claim beats_left_over(beats, pairs) == [beats[index]]

  prove beats_left_over(beats[..index], pairs).size == 0
  prove beats_left_over(beats[index + 1..], pairs).size == 0
}

proof fn no_tap_is_left(taps: [Int], pairs: [Pair]) {
  require pairs.map(pair => pair.time) == taps
  claim taps_left_over(taps, pairs).size == 0
}

fn paired(beats: [Int], taps: [Int]) -> List<Pair> {
  List.filled_by(taps.size, i => Pair { slot: beats[i], time: taps[i] })
}

// Finds the beat whose absence makes the taps fit best. In an even run of beats, nothing shows
// whether the first was missed or the last, so this goes backward to blame the last.
fn find_hole(beats: [Int], taps: [Int]) -> (Int, Fit)? {
  require beats.size >= 2
  proved require are_slots(beats) and are_times(taps)
  claim never panics
  claim if result is some((index, _)) { lacks_only(beats, taps, index) }
  claim if result is none {
    every index in 0..beats.size { not is_steady(beats[..index] + beats[index + 1..], taps) }
  }

  var best: (Int, Fit)? = none
  for index in reverse 0..beats.size {
    fit = steady_fit(without(beats, index), taps) else continue
    if fit.is_better_than(best.map(found => found.1)) { best = (index, fit) }
  }

  best
}

// Finds a beat that was left out along with the time that it takes.
fn find_skip(beats: [Int], taps: [Int]) -> (Int, Fit)? {
  proved require are_slots(beats) and is_rising(beats) and are_times(taps)
  claim never panics
  claim if result is some((index, _)) { skips(beats, taps, index) }
  claim if result is none {
    every index in 0..beats.size { not skips(beats, taps, index) }
  }

  for index in reverse 0..beats.size - 1 {
    closed_up =
      beats[..index] + beats[index + 1..].map(slot => slot - (beats[index + 1] - beats[index]))
    if steady_fit(closed_up, taps) is some(fit) { return (index, fit) }
  }

  none
}

// Explains an answer as one odd tap among others that are near hers, if it can be.
fn blame_odd(phrase: Phrase, taps: [Int]) -> Verdict? {
  spec beats = phrase.beats()
  proved require are_times(taps)
  claim never panics
  claim (result is not none) == has_odd_tap(beats, taps)
  claim if result is some(verdict) {
    every index in 0..taps.size {
      not is_the_odd_tap(beats, taps, index) or verdict.blames_the_odd_tap(phrase, taps, index)
    }
  }

  claim if result is some(verdict) {
    verdict.mistakes.size == 1
      and are_drawn_from(verdict.pairs, beats, taps)
      and verdict.blames_the_unpaired(beats, taps)
      and (not is_rising(taps) or are_in_order(verdict.pairs))
      and every mistake in verdict.mistakes {
        mistake.lies_in(phrase) and mistake.fault != :rest_filled
      }
      and never_blames_the_opposite(verdict.pairs, verdict.mistakes)
      and blames_the_tempo(verdict.pairs, verdict.mistakes)
  }

  hers = phrase.beats()
  (odd, off) = try find_odd(hers, taps)
  Verdict {
    mistakes: [mistimed(phrase, Gap { from: hers[odd - 1], to: hers[odd], error: off })],
    pairs: paired(hers, taps),
    extras: [],
    pace: Pace { start: taps[0], pulse: her_pulse },
  }
}

// Explains an answer as one missing tap and one stray one, if it can be.
fn blame_stray(phrase: Phrase, taps: [Int]) -> Verdict? {
  spec beats = phrase.beats()
  proved require are_times(taps)
  proved require every index in 0..beats.size { not lacks_only(beats, taps, index) }
  claim never panics
  claim (result is not none) == has_two_slips(beats, taps)
  claim if result is some(verdict) { verdict.has_both_slips(beats, taps) }
  claim if result is some(verdict) {
    verdict.mistakes.size == 2
      and are_drawn_from(verdict.pairs, beats, taps)
      and verdict.blames_the_unpaired(beats, taps)
      and (not is_rising(taps) or are_in_order(verdict.pairs))
      and every mistake in verdict.mistakes {
        mistake.lies_in(phrase) and mistake.fault != :rest_filled
      }
      and never_blames_the_opposite(verdict.pairs, verdict.mistakes)
      and blames_the_tempo(verdict.pairs, verdict.mistakes)
  }

  hers = phrase.beats()
  found = try find_stray(hers, taps)
  answered = without(hers, found.missed)
  verdict = Verdict {
    mistakes: [
      Mistake { fault: :dropped, slot: hers[found.missed] },
      Mistake { fault: if found.off < 0 { :early } else { :late }, slot: answered[found.index] },
    ],
    pairs: paired(answered, taps),
    extras: [],
    pace: found.fit.pace,
  }

  // If the stray tap kept time too, the missing one would be all that was wrong.
  prove not lacks_only(hers, taps, found.missed)
  prove not keeps_time(answered, taps, verdict.pace.start, verdict.pace.pulse)
  proof only_the_stray_is_off(answered, taps, found.index, verdict.pace)
  prove pairs_in_turn(answered, taps, verdict.pairs)
  prove verdict.blames_only(hers, taps, found.missed, found.index)

  // Only the missed beat is left over.
  proof one_beat_is_left(hers, found.missed, verdict.pairs)
  proof no_tap_is_left(taps, verdict.pairs)
  prove dropped_beats(verdict.mistakes) == [hers[found.missed]]

  // The end pairs span her whole phrase, so by them too the answer is within 15% of her time.
  prove hers.has(0) and hers[0] == 0
  prove verdict.pairs[0] == Pair { slot: 0, time: taps[0] }
  prove verdict.pairs[taps.size - 1].slot == hers[hers.size - 1]
  verdict
}

proof fn only_the_stray_is_off(beats: [Int], taps: [Int], index: Int, pace: Pace) {
  require 0 <= index < taps.size and beats.size == taps.size
  require keeps_time(all_but(beats, index), all_but(taps, index), pace.start, pace.pulse)
  claim behind(taps[index], beats[index], pace).abs() > 65
    or keeps_time(beats, taps, pace.start, pace.pulse)
}

// Explains an answer that's wrong in some other way than one missing tap.
fn diagnose(phrase: Phrase, taps: [Int]) -> Verdict {
  proved require are_times(taps)
  claim never panics
  claim not result.is_accepted()
  claim are_drawn_from(result.pairs, phrase.beats(), taps)
  claim if is_rising(taps) { are_in_order(result.pairs) }
  claim every mistake in result.mistakes { mistake.lies_in(phrase) }
  claim result.blames_the_unpaired(phrase.beats(), taps)
  claim if is_rising(taps) {
    are_really_filled(result.mistakes, result.pairs, result.extras)
  }

  claim if is_rising(taps) {
    are_well_placed(result.mistakes, result.pairs, result.extras)
  }

  claim never_blames_the_opposite(result.pairs, result.mistakes)
  claim are_in_time(result.pairs) or blames_the_tempo(result.pairs, result.mistakes)

  lineup = line_up(phrase.beats(), taps)
  var mistakes = phrase.beats()
    .filter(slot => not lineup.pairs.any(pair => pair.slot == slot))
    .map(slot => Mistake { fault: :dropped, slot })
  for at, time in lineup.extras {
    invariant extra_count(mistakes) == at
    invariant dropped_beats(mistakes) == beats_left_over(phrase.beats(), lineup.pairs)
    invariant if is_rising(taps) { are_well_placed(mistakes, lineup.pairs, lineup.extras[..at]) }

    mistakes.push(blame_extra(phrase, lineup, time))
  }

  // Once there's something to blame, the taps that are left get the same leeway as a right answer.
  if not mistakes.is_empty() and lineup.steady_pace() is some(pace) {
    return Verdict { mistakes, pairs: lineup.pairs, extras: lineup.extras, pace }
  }

  story = explain_timing(phrase, lineup)

  // A story is only about timing, so it drops no more beats and adds no more thumps.
  prove dropped_beats(story.mistakes).size == 0
  prove dropped_beats(mistakes + story.mistakes) == dropped_beats(mistakes)
  prove for_extras(story.mistakes).size == 0
  prove for_extras(mistakes + story.mistakes) == for_extras(mistakes)

  first = lineup.pairs[0]
  pace = Pace { start: first.time - first.slot * story.pulse, pulse: story.pulse }
  Verdict { mistakes: mistakes + story.mistakes, pairs: lineup.pairs, extras: lineup.extras, pace }
}

// An extra thump that's less than this before a paired one may be a first try at the same beat.
const double_hit = 160

fn blame_extra(phrase: Phrase, lineup: Lineup, time: Int) -> Mistake {
  proved require every pair in lineup.pairs { phrase.beats().has(pair.slot) }
  claim result.fault is :extra | :rest_filled and result.lies_in(phrase)
  claim if result.fault == :rest_filled and are_in_order(lineup.pairs) {
    is_during(time, result.slot, lineup.pairs)
  }

  claim if are_in_order(lineup.pairs) { is_well_placed(result, time, lineup.pairs) }

  before = lineup.pairs.last_where(pair => pair.time <= time)
    else return Mistake { fault: :extra, slot: lineup.pairs[0].slot }
  nearest = before.slot + (time - before.time + lineup.pulse / 2) / lineup.pulse

  // After a hesitation, counting on like that can reach a rest that the player hasn't come to yet.
  if phrase.rests().first_where(rest => (nearest - rest).abs() <= 1) is some(rest)
      and not phrase.beats().has(nearest)
      and not lineup.pairs.any(pair => before.slot < pair.slot < rest) {
    return Mistake { fault: :rest_filled, slot: rest }
  }

  if lineup.pairs.first_where(pair => pair.time > time) is some(next)
      and next.time - time < min(double_hit, time - before.time) {
    return Mistake { fault: :extra, slot: next.slot }
  }

  Mistake { fault: :extra, slot: before.slot }
}
