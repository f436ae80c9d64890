// The shows in which Mabel drums properly.
import ./show { Show }
import ../rules/exercise { Exercise }
import ../rules/phrase { Phrase }
import ../rules/speed { Speed }

// There's time to read what she says before she starts.
pub const lead_in = 1500

// She plays an exercise for the player to copy. A cure leans on its trouble spots, and if the
// trouble was with time, a shaker counts every slot.
pub fn call(exercise: Exercise, speed: Speed) -> Show {
  is_cure = exercise.purpose == :cure
  is_counted = is_cure and exercise.target?.fault.habit is some(:rushing | :dragging | :swallowing)
  stressed = if is_cure { exercise.trouble_spots() } else { [] }

  var show = Show()
  show.begin(:opening, :drumming)
  show.pause(lead_in)
  for slot in 0..=exercise.phrase.last_slot() {
    if is_counted { show.sound(:shaker, volume: 0.5) }
    play_slot(edit show, exercise.phrase, slot, is_stressed: stressed.has(slot))

    // The wait after the last thump keeps someone who drums along from starting their answer.
    // Someone who has kept still can cut it short.
    show.pause(speed.pulse)
  }

  show
}

pub fn play_slot(edit show: Show, phrase: Phrase, slot: Int, is_stressed: Bool = false) {
  word = phrase.word_at(slot)
  if not word.is_empty() {
    show.strike(:drumming, word, slot, volume: if is_stressed { 1.15 } else { 0.8 })
  } else if phrase.rests().has(slot) {
    show.sound(:shh, volume: if is_stressed { 1.0 } else { 0.45 })
    show.act(:hushing, word: "shh", slot: slot)
  }
}

// Her hoots for a right answer, which go on longer when a figure has been mastered.
pub fn cheer(is_grand: Bool) -> Show {
  var show = Show()
  show.begin(:ending, :pleased)
  for pitch in [1.0, 1.12, 1.5] {
    show.sound(:hoot, pitch: pitch)
    show.pause(170)
  }

  if is_grand {
    for pitch in [1.0, 1.25, 1.5, 2.0, 2.5, 3.0] {
      show.sound(:marimba, pitch: pitch, volume: 0.7)
      show.pause(85)
    }
  }

  show
}
