// Mabel's replay of a mistake, first blown out of all proportion and then as it should have gone.
import ./call { play_slot }
import ./show { Mood, Show }
import ../rules/mistake { Fault, Mistake, figure_at_fault }
import ../rules/phrase { Phrase, figure_slots }
import ../rules/speed { Speed }

pub fn parody(phrase: Phrase, mistake: Mistake, speed: Speed) -> Show {
  proved require 0 <= mistake.slot <= phrase.last_slot()
  claim never panics

  (from, to) = excerpt(phrase, mistake)
  var show = Show()
  show.begin(:opening, :thinking)
  show.pause(2000)

  show.begin(:mimicking, :drumming)
  show.pause(500)
  for slot in from..=to {
    if slot > from {
      lead_up(edit show, phrase, mistake, slot, slots_in: slot - from, speed: speed)
    }

    mimic_slot(edit show, phrase, mistake, slot, speed)
  }

  show.pause(1100)
  show.begin(:modeling, :drumming)
  show.pause(700)
  for slot in from..=to {
    play_slot(edit show, phrase, slot, is_stressed: slot == mistake.slot)
    show.pause(speed.pulse)
  }

  show.begin(:ending, :calm)
  show
}

// The first and last slots of the troublesome part, which is the figure at fault and a neighbor.
fn excerpt(phrase: Phrase, mistake: Mistake) -> (Int, Int) {
  claim if mistake.lies_in(phrase) {
    0 <= result.0 <= mistake.slot <= result.1 <= phrase.last_slot()
  }

  from = max(0, figure_at_fault(phrase, mistake) - 1) * figure_slots
  (from, min(from + 2 * figure_slots, phrase.last_slot()))
}

table mood_for(fault: Fault) -> Mood {
  :early or :speeding_up or :too_fast => :frantic
  :late or :slowing_down or :too_slow => :sleepy
  :dropped                            => :baffled
  :rest_cut_short                     => :stuffed
  :rest_filled or :extra              => :giddy
}

table pitch_for(mood: Mood) -> F64 {
  :frantic => 1.45
  :sleepy  => 0.72
  else     => 1.0
}

// Passes the time between the slot before and this one.
fn lead_up(
  edit show: Show,
  phrase: Phrase,
  mistake: Mistake,
  slot: Int,
  slots_in: Int,
  speed: Speed,
) {
  is_in_faulty_gap = gap_of(phrase, slot) == gap_of(phrase, mistake.slot)
  match mistake.fault {
    :too_fast => show.pause(speed.stretch(120))
    :too_slow => show.pause(speed.stretch(600))
    :speeding_up => show.pause(speed.stretch(max(55, 400 - 55 * slots_in)))
    :slowing_down => show.pause(speed.stretch(200 + 85 * slots_in))
    :early if is_in_faulty_gap => show.pause(speed.stretch(60))
    :rest_cut_short if is_in_faulty_gap => show.pause(speed.stretch(70))
    :late if slot == mistake.slot => {
      show.pause(speed.pulse)
      show.act(:sleepy, word: "zzz", slot: slot)
      show.sound(:snore)
      show.pause(speed.stretch(1300))
    }
    else => show.pause(speed.pulse)
  }
}

// Numbers the gaps between beats. A beat is counted with the gap that it ends.
fn gap_of(phrase: Phrase, slot: Int) -> Int { phrase.beats().count(beat => beat < slot) }

fn mimic_slot(edit show: Show, phrase: Phrase, mistake: Mistake, slot: Int, speed: Speed) {
  // She keeps a straight face until the trouble comes.
  is_afflicted = slot >= mistake.slot or mistake.fault.is_throughout()
  mood = if is_afflicted { mood_for(mistake.fault) } else { Mood.drumming }
  is_the_spot = slot == mistake.slot
  match mistake.fault {
    :dropped if is_the_spot => drop_coconut(edit show, slot, speed)
    :rest_filled if is_the_spot => babble(edit show, "BLAH", slot, speed)
    :rest_cut_short if is_the_spot => {
      show.act(mood, word: "GULP", slot: slot)
      show.sound(:gulp)
    }
    _ if phrase.beats().has(slot) =>
      show.strike(mood, phrase.word_at(slot), slot, pitch: pitch_for(mood))
    else => {}
  }

  if is_the_spot and mistake.fault == :extra { babble(edit show, "HONK", slot, speed) }
}

fn drop_coconut(edit show: Show, slot: Int, speed: Speed) {
  show.act(:baffled, word: "uh-oh", slot: slot)
  show.sound(:whistle)
  show.pause(speed.stretch(700))
  show.act(:baffled, word: "BONK", slot: slot)
  show.sound(:bonk)
  show.pause(speed.stretch(300))
}

fn babble(edit show: Show, word: Str, slot: Int, speed: Speed) {
  for pitch in [1.0, 1.26, 1.12, 1.5] {
    show.pause(speed.stretch(130))
    show.strike(:giddy, word, slot, pitch: 1.3)
    show.sound(:honk, pitch: pitch)
  }
}
