// The speeds that Mabel plays at, from the quickest to the slowest.
import json { Json }

// `pulse` is the length of a half beat, in milliseconds.
pub table Speed | title: Str | pulse: Int {
  trot          | "Trot"     | 320
  walk          | "Walk"     | 400
  stroll        | "Stroll"   | 480
}

pub Speed is Json

pub fn Speed.is_quicker_than(self, other: Speed) -> Bool { @pulse < other.pulse }
