// The speeds that Mabel plays at, from the quickest to the slowest.
import json { Json }
import ./steady { Time, her_pulse }

// `pulse` is the length of a half beat, in milliseconds.
pub table Speed | title: Str | pulse: Int {
  trot          | "Trot"     | 320
  walk          | "Walk"     | 400
  stroll        | "Stroll"   | 480
}

pub Speed is Json

// How long something takes at this speed, if it takes `time` at Trot. It's rounded up.
pub fn Speed.stretch(self, time: Int) -> Int { (time * @pulse).ceil_div(her_pulse) }

// Where a tap would have fallen at Trot, in an answer that began at `first`.
pub fn Speed.scale(self, first: Time, time: Time) -> Int {
  claim never panics

  // Its time from the first is multiplied by 320 over the pulse, and rounded to the nearest.
  claim 2 * ((result - first) * @pulse - (time - first) * 320).abs() <= @pulse
  claim if self == :trot { result == time }
  claim min(first, time) <= result <= max(first, time)

  first + ((time - first) * her_pulse + @pulse / 2).floor_div(@pulse)
}
