// What Mabel makes of an answer, and what has to be true of that however she has read it.
import ./extra { are_really_filled, are_well_placed, for_extras }
import ./lineup { Pair, are_drawn_from, are_in_order, taps_left_over }
import ./mistake { Mistake, main_mistake }
import ./phrase { Phrase }
import ./steady { Pace, is_rising }
import ./timing { are_too_fast, is_much_faster, never_blames_the_opposite }

// `extras` are the times of the taps that answer no beat. `pace` lays the taps beside her beats.
pub data Verdict { mistakes: List<Mistake>, pairs: List<Pair>, extras: List<Int>, pace: Pace }

pub fn Verdict.is_accepted(self) -> Bool { @mistakes.is_empty() }

// Whether she notes the answer as rushing, and it took under 85% of her time.
pub fn Verdict.is_hurried(self) -> Bool {
  claim result
    == (is_much_faster(@pairs)
      and main_mistake(@mistakes) is some(noted)
      and noted.fault.habit == :rushing)

  main_mistake(@mistakes)?.fault.habit == :rushing and are_too_fast(@pairs)
}

pub spec fn Verdict.is_sound(self, phrase: Phrase, taps: [Int]) -> Bool {
  // The pairs are her beats and the player's taps, in order and once each. Every other tap is an
  // extra, and every other beat is dropped.
  accounts_for_all = are_drawn_from(@pairs, phrase.beats(), taps)
    and (not is_rising(taps) or are_in_order(@pairs))
    and @blames_the_unpaired(phrase.beats(), taps)

  // She blames only beats and rests that the phrase has.
  keeps_to_the_phrase = every mistake in @mistakes { mistake.lies_in(phrase) }

  // Nobody is told that they thumped in a rest unless they thumped between the beats around it. Any
  // other extra thump is blamed on the beat that it belongs to, so nobody who hits a beat twice is
  // blamed for a beat that's further off.
  places_the_extras = not is_rising(taps)
    or (are_really_filled(@mistakes, @pairs, @extras)
      and are_well_placed(@mistakes, @pairs, @extras))

  // Nobody who played much faster than she did has dragged, and nobody much slower has rushed.
  is_fair_on_tempo = never_blames_the_opposite(@pairs, @mistakes)

  accounts_for_all and keeps_to_the_phrase and places_the_extras and is_fair_on_tempo
}

pub spec fn dropped_beats(mistakes: [Mistake]) -> [Int] {
  mistakes.filter(mistake => mistake.fault == :dropped).map(mistake => mistake.slot)
}

// Whether each tap that has no beat is an extra and one mistake, and each beat that has no tap is
// dropped once.
spec fn Verdict.blames_the_unpaired(self, beats: [Int], taps: [Int]) -> Bool {
  @extras == taps_left_over(taps, @pairs)
    and for_extras(@mistakes).size == @extras.size
    and dropped_beats(@mistakes) == beats_left_over(beats, @pairs)
}

// Whether the first tap is paired with the first of these beats, and so on to the last.
pub spec fn pairs_in_turn(beats: [Int], taps: [Int], pairs: [Pair]) -> Bool {
  pairs.map(pair => pair.slot) == beats and pairs.map(pair => pair.time) == taps
}

pub spec fn beats_left_over(beats: [Int], pairs: [Pair]) -> [Int] {
  beats.filter(slot => every pair in pairs { pair.slot != slot })
}

// If every beat but one is paired in turn, that one is all that's left over.
pub proof fn one_beat_is_left(beats: [Int], index: Int, pairs: [Pair]) {
  require is_rising(beats) and 0 <= index < beats.size
  require pairs.map(pair => pair.slot) == beats[..index] + beats[index + 1..]
  claim beats_left_over(beats, pairs) == [beats[index]]

  prove beats_left_over(beats[..index], pairs).size == 0
  prove beats_left_over(beats[index + 1..], pairs).size == 0
}

pub proof fn no_tap_is_left(taps: [Int], pairs: [Pair]) {
  require pairs.map(pair => pair.time) == taps
  claim taps_left_over(taps, pairs).size == 0
}

pub fn paired(beats: [Int], taps: [Int]) -> List<Pair> {
  List.filled_by(taps.size, i => Pair { slot: beats[i], time: taps[i] })
}
