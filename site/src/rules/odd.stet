// One odd thump in an answer whose others are near hers. This goes by her own tempo, with the first
// tap laid on her first beat.

pub spec fn behind_her(beats: [Int], taps: [Int], index: Int) -> Int {
  taps[index] - taps[0] - beats[index] * 320
}

// Whether each beat has a tap, and this one alone is more than 100 ms off. It isn't the last, and
// it's no more than 320 ms off.
pub spec fn is_the_odd_tap(beats: [Int], taps: [Int], index: Int) -> Bool {
  taps.size == beats.size
    and 0 < index < taps.size - 1
    and 100 < behind_her(beats, taps, index).abs() <= 320
    and every other in 0..taps.size { other == index or behind_her(beats, taps, other).abs() <= 100 }
}
