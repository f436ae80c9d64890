// What Mabel can drum. Time is cut into slots of half a beat, a figure fills four slots, and a
// phrase is a few figures with a closing "HOO!".
import json { Json }
import ./steady { are_slots, is_rising }

pub const figure_slots = 4

// These are all eight ways to fill two beats that begin with a thump, in the order that she teaches
// them. A figure has a word for each slot, which is empty where she doesn't strike.
pub table Figure | title: Str    | words: [Str; 4] {
  big_ape        | "Big ape"     | ["BIG", "", "APE", ""]
  coconut        | "Coconut"     | ["CO", "CO", "NUT", ""]
  nap            | "Nap"         | ["NAP", "", "", ""]
  fruit_salad    | "Fruit salad" | ["FRUIT", "", "SA", "LAD"]
  mango          | "Mango"       | ["MAN", "GO", "", ""]
  caterpillar    | "Caterpillar" | ["CA", "TER", "PIL", "LAR"]
  tiptoe         | "Tiptoe"      | ["TIP", "", "", "TOE"]
  banana         | "Banana"      | ["BA", "NA", "", "NA"]
}

pub Figure is Json

pub type Step = Int where 0 <= it < figure_slots

pub fn Figure.strikes(self, step: Step) -> Bool { not @words[step].is_empty() }

// A rest is a second beat that's left silent, with silence on at least one side of it too. A single
// empty slot is only the tail of a long word.
pub fn Figure.rests_at(self, step: Step) -> Bool {
  step == 2 and not @strikes(2) and not (@strikes(1) and @strikes(3))
}

pub data Phrase { figures: List<Figure> } where 1 <= figures.size <= 4

// The slot of the closing thump. It's there so that a rest at the end can be heard to end.
pub fn Phrase.last_slot(self) -> Int { @figures.size * figure_slots }

pub fn Phrase.word_at(self, slot: Int) -> Str {
  require 0 <= slot <= @last_slot()

  if slot == @last_slot() { return "HOO!" }
  @figures[slot / figure_slots].words[slot % figure_slots]
}

// The slots that she strikes, in order.
pub fn Phrase.beats(self) -> List<Int> {
  claim every slot: Int {
    result.has(slot) == (0 <= slot <= @last_slot() and not @word_at(slot).is_empty())
  }

  claim are_slots(result) and is_rising(result) and result.size >= 2

  var beats = List<Int>()
  for slot in 0..=@last_slot() {
    invariant every other: Int {
      beats.has(other) == (0 <= other < slot and not @word_at(other).is_empty())
    }

    if not @word_at(slot).is_empty() { beats.push(slot) }
  }

  beats
}

// The slots where she says "shh", in order.
pub fn Phrase.rests(self) -> List<Int> {
  claim every slot: Int {
    result.has(slot)
      == (0 <= slot < @last_slot()
        and slot % 4 == 2
        and @figures[slot / 4] is :nap | :mango | :tiptoe)
  }

  var rests = List<Int>()
  for slot in 0..@last_slot() {
    if @figures[slot / figure_slots].rests_at(slot % figure_slots) { rests.push(slot) }
  }

  rests
}

// What she says aloud at a slot, which is empty if she says nothing.
pub fn Phrase.said_at(self, slot: Int) -> Str {
  if @rests().has(slot) { "shh" } else { @word_at(slot) }
}

// The first rest that lies between two slots.
pub fn Phrase.rest_between(self, from: Int, to: Int) -> Int? {
  @rests().first_where(rest => from < rest < to)
}
