// Mabel's ear. She tries the kindest reading of an answer first. Each has a file in readings/, with
// the spec functions that say when it applies and what it finds.
import ./phrase { Phrase }
import ./readings/missing { blame_missing, blames_the_missing_tap, has_missing_tap }
import ./readings/missing_and_odd {
  blame_missing_and_odd, blames_missing_and_odd, has_missing_and_odd,
}
import ./readings/odd { blame_odd, blames_the_odd_tap, has_odd_tap, is_the_odd_tap }
import ./readings/usual { are_in_time, blame_by_lineup }
import ./steady { are_times, is_steady, keeps_time, steady_fit }
import ./timing { blames_the_tempo }
import ./verdict { Verdict, paired, pairs_in_turn }

pub fn judge(phrase: Phrase, taps: [Int]) -> Verdict {
  proved require are_times(taps)
  spec beats = phrase.beats()

  // Every answer gets a verdict.
  claim never panics
  claim terminates

  // A right answer at a slightly different steady tempo is accepted, and nothing else is.
  claim result.is_accepted() == is_steady(beats, taps)

  // Then each tap is paired with its own beat, and the tempo that she praises is one that fits.
  claim if result.is_accepted() {
    pairs_in_turn(beats, taps, result.pairs)
      and keeps_time(beats, taps, result.pace.start, result.pace.pulse)
  }

  // One missing tap is one mistake, and every tap on either side is paired with its own beat.
  claim if has_missing_tap(beats, taps) { blames_the_missing_tap(result, beats, taps) }

  // In a wrong answer with one odd tap and the others near hers, that tap is the only mistake.
  claim every index in 0..taps.size {
    result.is_accepted()
      or not is_the_odd_tap(beats, taps, index)
      or blames_the_odd_tap(result, phrase, taps, index)
  }

  // Nobody who misses one beat and mistimes one tap is charged with more than two mistakes.
  claim if has_missing_and_odd(beats, taps) { result.mistakes.size <= 2 }

  // Where her lineup would find more, she blames just those two. Otherwise its reading stands.
  spec lined_up = blame_by_lineup(phrase, taps)
  claim if not result.is_accepted()
      and not has_odd_tap(beats, taps)
      and not has_missing_tap(beats, taps) {
    if has_missing_and_odd(beats, taps) and lined_up.mistakes.size > 2 {
      blames_missing_and_odd(result, beats, taps)
    } else {
      result == lined_up
    }
  }

  // However she reads the answer, she accounts for every tap and beat, and blames none unfairly.
  claim result.is_sound(phrase, taps)

  // If the paired taps are far from her tempo and don't keep time, and one missing tap isn't why,
  // she says which way they were off.
  claim result.is_accepted()
    or has_missing_tap(beats, taps)
    or are_in_time(result.pairs)
    or blames_the_tempo(result.pairs, result.mistakes)

  hers = phrase.beats()
  if steady_fit(hers, taps) is some(fit) {
    return Verdict { mistakes: [], pairs: paired(hers, taps), extras: [], pace: fit.pace }
  }

  if blame_missing(phrase, taps) is some(verdict) { return verdict }

  // Her lineup goes by the gaps, and an odd tap spoils two of them, so it can settle on a strange
  // tempo and blame good taps. Near her own tempo, she has no need of it.
  if blame_odd(phrase, taps) is some(verdict) { return verdict }

  // With a tap missing too, she looks again before she counts past two mistakes.
  verdict = blame_by_lineup(phrase, taps)
  if verdict.mistakes.size <= 2 { return verdict }
  blame_missing_and_odd(phrase, taps) else verdict
}
