// Saved notebooks, for the page tests to open.
import json { Json }
import ./rules/notebook { Notebook }
import ./rules/slip { Slip }
import ./rules/speed { Speed }

// A Notebook can only be made by playing, so these have its saved form with the fields open.
data Notes is Json {
  bananas: Int,
  slips: List<(Slip, Int)>,
  worry: Slip?,
  pacing: Speeds,
  crossed_off: List<Slip>,
}

data Speeds is Json { choice: Speed, speed: Speed, wrongs: Int, rights: Int }

// The text of a notebook, which by default is a new player's. It has each of `slips`, and the
// worry, `times` times. Her speed is the player's choice unless it's given.
pub fn saved(
  bananas: Int = 0,
  slips: [Slip] = [],
  worry: Slip? = none,
  times: Int = 1,
  crossed_off: [Slip] = [],
  choice: Speed = :trot,
  speed: Speed? = none,
  wrongs: Int = 0,
  rights: Int = 0,
) -> Text {
  var noted = slips.map(slip => (slip, times))
  if worry is some(slip) { noted.push((slip, times)) }
  pacing = Speeds { choice, speed: speed else choice, wrongs, rights }
  text = json.encode(Notes { bananas, slips: noted, worry, pacing, crossed_off })

  // The page would quietly swap one that it can't read for a new one.
  expect json.try_decode<Notebook>(text) is not none
  text
}

// These are as older versions of the page wrote them. They're in players' browsers, so they mustn't
// be changed to follow the code.
pub const from_before_speeds = `{"bananas":9,"slips":[[{"fault":"rest_cut_short","figure":"nap","step":2},3]],"worry":{"fault":"rest_cut_short","figure":"nap","step":2}}`
pub const from_before_crossing_off = `{"bananas":9,"slips":[[{"fault":"early","figure":"coconut","step":1},2],[{"fault":"dropped","figure":"nap","step":0},1],[{"fault":"dropped","figure":"big_ape","step":2},4]],"worry":null,"pacing":{"choice":"trot","speed":"walk","wrongs":0,"rights":1}}`
