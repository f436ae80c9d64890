// Her usual reading, which can explain any wrong answer. She lines the taps up with her beats,
// blames whatever is left over, and then looks at the timing of the pairs.
import ../extra { are_well_placed, blame_extra, for_extras }
import ../lineup { Pair, line_up }
import ../mistake { Mistake }
import ../phrase { Phrase }
import ../steady { Pace, are_times, is_rising, is_steady }
import ../timing { blames_the_tempo, explain_timing }
import ../verdict { Verdict, beats_left_over, dropped_beats }

pub fn blame_by_lineup(phrase: Phrase, taps: [Int]) -> Verdict {
  proved require are_times(taps)
  claim never panics
  claim not result.is_accepted()
  claim result.is_sound(phrase, taps)
  claim are_in_time(result.pairs) or blames_the_tempo(result.pairs, result.mistakes)

  lineup = line_up(phrase.beats(), taps)
  var mistakes = phrase.beats()
    .filter(slot => not lineup.pairs.any(pair => pair.slot == slot))
    .map(slot => Mistake { fault: :dropped, slot })
  for at, time in lineup.extras {
    invariant for_extras(mistakes).size == at
    invariant dropped_beats(mistakes) == beats_left_over(phrase.beats(), lineup.pairs)
    invariant if is_rising(taps) { are_well_placed(mistakes, lineup.pairs, lineup.extras[..at]) }

    mistakes.push(blame_extra(phrase, lineup, time))
  }

  // Once there's something to blame, the taps that are left get the same leeway as a right answer.
  if not mistakes.is_empty() and lineup.steady_pace() is some(pace) {
    return Verdict { mistakes, pairs: lineup.pairs, extras: lineup.extras, pace }
  }

  story = explain_timing(phrase, lineup)

  // A story is only about timing, so it drops no more beats and adds no more thumps.
  prove dropped_beats(story.mistakes).size == 0
  prove dropped_beats(mistakes + story.mistakes) == dropped_beats(mistakes)
  prove for_extras(story.mistakes).size == 0
  prove for_extras(mistakes + story.mistakes) == for_extras(mistakes)

  first = lineup.pairs[0]
  pace = Pace { start: first.time - first.slot * story.pulse, pulse: story.pulse }
  Verdict { mistakes: mistakes + story.mistakes, pairs: lineup.pairs, extras: lineup.extras, pace }
}

pub spec fn are_in_time(pairs: [Pair]) -> Bool {
  is_steady(pairs.map(pair => pair.slot), pairs.map(pair => pair.time))
}
