// What it means to keep time. Times are in milliseconds, and a pulse is the length of one slot.

// This is her pulse at Trot. An answer at another speed is scaled to it before it's judged.
pub const her_pulse = 320

// An answer may take 15% more or less time than hers did.
pub const shortest_pulse = 272
pub const longest_pulse = 368

// Nobody is a metronome, so each tap may be this far from its place.
pub const wobble = 65

// Two presses as close as this are one thump, made by a bouncing key or by two fingers.
pub const bounce = 50

// The page's clock stops here, after more than 100,000 years.
pub const end_of_time = 1 << 52

pub type Time = Int where -end_of_time <= it <= end_of_time

// The longest phrase ends at slot 16.
pub type Slot = Int where 0 <= it <= 16

pub spec fn are_slots(beats: [Int]) -> Bool {
  every slot in beats { 0 <= slot <= 16 }
}

pub spec fn are_times(taps: [Int]) -> Bool {
  every time in taps { -end_of_time <= time <= end_of_time }
}

// A steady tempo, and the time at which its slot 0 falls.
pub data Pace { start: Int, pulse: Int }

// Whether these slots or times are in order, with none repeated.
pub spec fn is_rising(numbers: [Int]) -> Bool {
  every later in 0..numbers.size {
    every earlier in 0..later { numbers[earlier] < numbers[later] }
  }
}

pub fn without(numbers: [Int], index: Int) -> List<Int> { numbers[..index] + numbers[index + 1..] }

// The rule that answers are held to, which is that each beat has one tap, near the place that one
// acceptable tempo gives it.
pub spec fn keeps_time(beats: [Int], taps: [Int], start: Int, pulse: Int) -> Bool {
  taps.size == beats.size
    and 272 <= pulse <= 368
    and every i in 0..beats.size { -65 <= taps[i] - beats[i] * pulse - start <= 65 }
}

pub spec fn is_steady(beats: [Int], taps: [Int]) -> Bool {
  any pace: Pace { keeps_time(beats, taps, pace.start, pace.pulse) }
}

// A pace, and how far from it the worst tap is.
pub data Fit { pace: Pace, error: Int }

// Finds the acceptable pace that fits the taps best, if any fits them well enough.
pub fn steady_fit(beats: [Int], taps: [Int]) -> Fit? {
  require beats.size > 0
  proved require are_slots(beats) and are_times(taps)
  claim never panics
  claim (result is not none) == is_steady(beats, taps)
  claim if result is some(fit) { keeps_time(beats, taps, fit.pace.start, fit.pace.pulse) }

  if taps.size != beats.size { return none }
  var best: Fit? = none
  for pulse in shortest_pulse..=longest_pulse {
    invariant if best is none {
      every start: Int, tried: Int { tried >= pulse or not keeps_time(beats, taps, start, tried) }
    }

    fit = fit_at(beats, taps, pulse)
    if fit.error <= wobble and fit.is_better_than(best) { best = fit }
  }

  best
}

// Of two fits that are equally close, the one nearer to her own tempo is the likelier.
pub fn Fit.is_better_than(self, rival: Fit?) -> Bool {
  other = rival else return true
  (@error, (@pace.pulse - her_pulse).abs()) < (other.error, (other.pace.pulse - her_pulse).abs())
}

// Each tap implies a time for slot 0, and the best start is halfway between the extremes of those.
fn fit_at(beats: [Int], taps: [Int], pulse: Int) -> Fit {
  require taps.size == beats.size and beats.size > 0
  proved require are_slots(beats) and are_times(taps) and shortest_pulse <= pulse <= longest_pulse
  claim never panics
  claim result.pace.pulse == pulse
  claim every i in 0..beats.size {
    -result.error <= taps[i] - beats[i] * pulse - result.pace.start <= result.error
  }

  claim if result.error > wobble {
    every start: Int { not keeps_time(beats, taps, start, pulse) }
  }

  var earliest = taps[0] - beats[0] * pulse
  var latest = earliest
  for i in 1..beats.size {
    invariant every j in 0..i { earliest <= taps[j] - beats[j] * pulse <= latest }
    invariant any j in 0..i { earliest == taps[j] - beats[j] * pulse }
    invariant any j in 0..i { latest == taps[j] - beats[j] * pulse }

    implied = taps[i] - beats[i] * pulse
    earliest = min(earliest, implied)
    latest = max(latest, implied)
  }

  start = earliest + (latest - earliest) / 2
  Fit { pace: Pace { start, pulse }, error: latest - start }
}
