// The show for a duet. Her thumps carry a tune, over a shaker and a bass line, and the player's
// thumps fill in the other half of it.
import ./show { Show }
import ../rules/duet { Duet }

// The time from the start of the show to the duet's first slot, which is eight beats.
pub fn count_in(duet: Duet) -> Int { 16 * duet.speed.pulse }

pub fn concert(duet: Duet) -> Show {
  var show = Show()
  show.begin(:opening, :calm)
  for slot in -16..=duet.last_slot() {
    accompany(edit show, duet, slot)
    perform(edit show, duet, slot)
    show.pause(duet.speed.pulse)
  }

  show.pause(duet.speed.pulse)
  show
}

fn perform(edit show: Show, duet: Duet, slot: Int) {
  word = duet.word_at(slot)
  match duet.player_at(slot) {
    none => if slot >= -8 and slot % 2 == 0 { show.act(:drumming, word: "{5 + slot / 2}") }
    some(:pupil) => show.act(:listening)
    some(_) if duet.rests_at(slot) => show.act(:hushing, word: "shh", slot: slot)
    some(player) => if not word.is_empty() {
      show.strike(:drumming, word, slot)

      // When they play together she takes the octave below, and leaves the tune to the player.
      show.sound(
        :marimba,
        pitch: tune(duet, slot) / (if player == :both { 2.0 } else { 1.0 }),
        volume: 0.7,
      )
    }
  }
}

// The roots of the chords I, vi, IV and V, as ratios to the key note.
const roots = [1.0, 5.0 / 6.0, 2.0 / 3.0, 3.0 / 4.0]

fn accompany(edit show: Show, duet: Duet, slot: Int) {
  show.sound(:shaker, volume: if slot % 2 == 0 { 0.6 } else { 0.3 })
  if slot % 2 != 0 { return }
  root = if slot == duet.last_slot() { 1.0 } else { roots[slot.floor_div(4).floor_mod(roots.size)] }
  show.sound(:marimba, pitch: root / 2.0 * (if slot % 4 == 0 { 1.0 } else { 1.5 }), volume: 0.55)
}

// A pentatonic scale has no note that clashes with those chords, so any figure makes a tune.
const scale = [1.0, 9.0 / 8.0, 5.0 / 4.0, 3.0 / 2.0, 5.0 / 3.0, 2.0, 9.0 / 4.0, 5.0 / 2.0]

// Steps of the scale, for eight slots of a call and eight of its answer, and then a second verse.
const melody = [
  2, 3, 5, 3, 4, 5, 2, 1, 4, 5, 4, 2, 3, 4, 1, 3,
  5, 6, 7, 6, 5, 4, 2, 3, 5, 4, 5, 4, 6, 5, 3, 1,
]

// The pitch that goes with a thump in this slot. The last one comes home to the key note.
pub fn tune(duet: Duet, slot: Int) -> F64 {
  if slot == duet.last_slot() { 2.0 } else { scale[melody[slot.floor_mod(melody.size)]] }
}
