// Finds two slips in one answer, which are a beat with no tap and a tap that's early or late.
import ./steady {
  Fit, Pace, are_slots, are_times, end_of_time, is_steady, keeps_time, longest_pulse,
  shortest_pulse, steady_fit, without,
}

pub spec fn all_but(numbers: [Int], index: Int) -> [Int] { numbers[..index] + numbers[index + 1..] }

// Whether the taps go from her first beat to her last in 85% to 115% of her time, and are a right
// answer but for the beat at `missed`, which has no tap, and the tap at `stray`, which may be off.
// Taps answer beats in order, so the stray one has a beat of its own between its neighbors' beats.
pub spec fn misses_and_strays(beats: [Int], taps: [Int], missed: Int, stray: Int) -> Bool {
  taps.size == beats.size - 1
    and 0 < missed < beats.size - 1
    and 0 < stray < taps.size - 1
    and lasts_about(beats[beats.size - 1] * 320, taps[taps.size - 1] - taps[0])
    and is_steady(all_but(all_but(beats, missed), stray), all_but(taps, stray))
}

spec fn lasts_about(hers: Int, taken: Int) -> Bool { hers * 85 <= taken * 100 <= hers * 115 }

pub spec fn has_two_slips(beats: [Int], taps: [Int]) -> Bool {
  any missed in 0..beats.size {
    any stray in 0..taps.size { misses_and_strays(beats, taps, missed, stray) }
  }
}

// If the missed beat is next to the stray tap's own, the tap could be a try at either.
pub spec fn is_nearer(beats: [Int], taps: [Int], missed: Int, stray: Int, pace: Pace) -> Bool {
  not (stray <= missed <= stray + 1)
    or behind(taps[stray], all_but(beats, missed)[stray], pace).abs()
      <= behind(taps[stray], beats[missed], pace).abs()
}

pub spec fn behind(time: Int, slot: Int, pace: Pace) -> Int {
  time - slot * pace.pulse - pace.start
}

// The tap at `index` is `off` ms behind its beat, at the pace that the other taps fit if the beat
// at `missed` has none.
pub data Stray { missed: Int, index: Int, fit: Fit, off: Int }
  where -3 * end_of_time <= off <= 3 * end_of_time

pub spec fn Stray.explains(self, beats: [Int], taps: [Int]) -> Bool {
  answered = all_but(beats, @missed)
  misses_and_strays(beats, taps, @missed, @index)
    and @fit == steady_fit(all_but(answered, @index), all_but(taps, @index))
    and @off == taps[@index] - answered[@index] * @fit.pace.pulse - @fit.pace.start
}

// Finds the inner beat and the inner tap without which the others fit best. Where the tap could be
// for either of two beats the others fit alike, and the nearer beat wins.
pub fn find_stray(beats: [Int], taps: [Int]) -> Stray? {
  require beats.size >= 2
  proved require are_slots(beats) and are_times(taps)
  claim never panics
  claim (result is not none) == has_two_slips(beats, taps)
  claim if result is some(stray) {
    stray.explains(beats, taps)
      and is_nearer(beats, taps, stray.missed, stray.index, stray.fit.pace)
  }

  if taps.size != beats.size - 1 { return none }
  (length, taken) = (beats[beats.size - 1], taps[taps.size - 1] - taps[0])
  if not (length * shortest_pulse <= taken <= length * longest_pulse) { return none }

  var found = List<Stray>()
  for missed in 1..beats.size - 1 {
    invariant every stray in found { stray.explains(beats, taps) }

    answered = without(beats, missed)
    for index in 1..taps.size - 1 {
      // What's been found is all the readings so far that fit, and no others.
      invariant every stray in found { stray.explains(beats, taps) }
      invariant every m in 0..=missed, i in 0..taps.size {
        (m == missed and i >= index)
          or not misses_and_strays(beats, taps, m, i)
          or any stray in found { stray.missed == m and stray.index == i }
      }

      fit = steady_fit(without(answered, index), without(taps, index)) else continue
      off = taps[index] - answered[index] * fit.pace.pulse - fit.pace.start
      found.push(Stray { missed, index, fit, off })
    }
  }

  best = try found.min_by(stray => (stray.fit.error, stray.off.abs()))

  // If the missed beat is next to the tap's own, the reading that swaps the two was found as well.
  spec other = 2 * best.index + 1 - best.missed
  proof either_leaves_the_same(beats, best.index)
  prove best.explains(beats, taps)
  prove if best.index <= best.missed <= best.index + 1 {
    misses_and_strays(beats, taps, other, best.index)
      and all_but(beats, other)[best.index] == beats[best.missed]
  }

  prove if best.index <= best.missed <= best.index + 1 {
    any rival in found {
      rival.missed == other and rival.index == best.index and rival.fit == best.fit
    }
  }

  best
}

proof fn either_leaves_the_same(beats: [Int], index: Int) {
  require 0 <= index < beats.size - 1
  claim all_but(all_but(beats, index), index) == all_but(all_but(beats, index + 1), index)
}
