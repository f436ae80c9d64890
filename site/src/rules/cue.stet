// Tells a prompt answer from drumming along, while she's still playing.
import ./phrase { Phrase }
import ./speed { Speed }

// A thump that comes sooner than this after her HOO! is meant to go with it.
const soonest_answer = 150

// The speed of one playing of a phrase, and what she has noticed of the player during it.
pub type Cue { pub readonly speed: Speed, pub readonly is_drumming_along: Bool = false }

pub fn Cue.new(speed: Speed) -> Cue {
  claim result.speed == speed and not result.is_drumming_along

  Cue { speed }
}

// Returns whether this thump starts the player's turn. `time` is counted from her first beat.
pub fn Cue.tap(edit self, phrase: Phrase, time: Int) -> Bool {
  claim never panics
  claim @speed == old @speed

  // Someone who has kept still can answer from 150 ms after her HOO!, and nobody else can yet.
  spec hoo = phrase.figures.size * 4 * (old @speed).pulse
  claim result == (not old @is_drumming_along and time >= hoo + 150)

  // Any sooner thump is drumming along, unless it's before her first beat.
  claim @is_drumming_along == (old @is_drumming_along or 0 <= time < hoo + 150)

  // Nobody who thumps in time with one of her beats is taken to be answering.
  claim every slot in phrase.beats() {
    not (result and (time - slot * @speed.pulse).abs() * 320 <= 65 * @speed.pulse)
  }

  if time >= phrase.last_slot() * @speed.pulse + soonest_answer { return not @is_drumming_along }
  if time >= 0 { @is_drumming_along = true }
  false
}
