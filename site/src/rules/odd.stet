// One odd thump in an answer whose others are near hers. This goes by her own tempo, with the first
// tap laid on her first beat.
import ./steady { are_slots, are_times, her_pulse }

// A tap that's no further than this from her time for its beat is near hers.
const near = 100

// An odd tap may be off by as much as one slot.
const furthest = 320

pub spec fn behind_her(beats: [Int], taps: [Int], index: Int) -> Int {
  taps[index] - taps[0] - beats[index] * 320
}

// Whether each beat has a tap, and this one alone is more than 100 ms off. It isn't the last, and
// it's no more than 320 ms off.
pub spec fn is_the_odd_tap(beats: [Int], taps: [Int], index: Int) -> Bool {
  taps.size == beats.size
    and 0 < index < taps.size - 1
    and 100 < behind_her(beats, taps, index).abs() <= 320
    and every other in 0..taps.size {
      other == index or behind_her(beats, taps, other).abs() <= 100
    }
}

pub spec fn has_odd_tap(beats: [Int], taps: [Int]) -> Bool {
  any index in 0..taps.size { is_the_odd_tap(beats, taps, index) }
}

// Finds the odd tap, and how far it is behind her.
pub fn find_odd(beats: [Int], taps: [Int]) -> (Int, Int)? {
  proved require are_slots(beats) and are_times(taps)
  claim never panics
  claim (result is not none) == has_odd_tap(beats, taps)
  claim if result is some((index, off)) {
    is_the_odd_tap(beats, taps, index) and off == behind_her(beats, taps, index)
  }

  if taps.size != beats.size { return none }
  offs = List.filled_by(taps.size, i => taps[i] - taps[0] - beats[i] * her_pulse)
  index = try offs.find_where(off => off.abs() > near)
  if offs[index + 1..].any(off => off.abs() > near) { return none }
  if index == 0 or index == taps.size - 1 or offs[index].abs() > furthest { return none }
  (index, offs[index])
}
