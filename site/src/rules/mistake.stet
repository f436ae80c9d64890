// The mistakes that Mabel can tell apart.
import json { Json }
import ./phrase { Phrase, figure_slots }

pub table Habit | title: Str        | deed: Str {
  rushing       | "Rushing"         | "rushed"
  dragging      | "Dragging"        | "dragged"
  dropping      | "Dropped beats"   | "dropped a beat"
  swallowing    | "Swallowed rests" | "swallowed a rest"
  adding        | "Extra thumps"    | "added a thump"
}

// A rest can be swallowed in two ways, which are to cut it short and to thump in the middle of it.
pub table Fault  | habit: Habit {
  early          | :rushing
  speeding_up    | :rushing
  too_fast       | :rushing
  late           | :dragging
  slowing_down   | :dragging
  too_slow       | :dragging
  dropped        | :dropping
  rest_cut_short | :swallowing
  rest_filled    | :swallowing
  extra          | :adding
}

pub Fault is Json

// Whether it's a fault of the whole answer, and not of one place in it.
pub fn Fault.is_throughout(self) -> Bool {
  self is :speeding_up | :too_fast | :slowing_down | :too_slow
}

// `slot` is the beat or the rest that went wrong. For an extra thump it's the beat that it's
// beside, and for a fault of the whole answer it's the beat where that was worst, or last showed.
pub data Mistake { fault: Fault, slot: Int }

// A swallowed rest is at one of the phrase's rests, and any other mistake is at one of its beats.
pub spec fn Mistake.lies_in(self, phrase: Phrase) -> Bool {
  if @fault.habit == :swallowing { phrase.rests().has(@slot) } else { phrase.beats().has(@slot) }
}

// Which of the phrase's figures a mistake was made in. A thump that's mistimed ends a gap of the
// wrong length, so it belongs to the figure in which that gap began.
pub fn figure_at_fault(phrase: Phrase, mistake: Mistake) -> Int {
  is_mistimed = mistake.fault.habit is :rushing | :dragging
  slot = if is_mistimed { mistake.slot - 1 } else { mistake.slot }
  slot.clamp(0, phrase.last_slot() - 1) / figure_slots
}

// No kind of mistake came up more often than this one's, and none that came up as often is earlier.
pub spec fn is_main(mistake: Mistake, mistakes: [Mistake]) -> Bool {
  every other in mistakes {
    times_made(other.fault.habit, mistakes) < times_made(mistake.fault.habit, mistakes)
      or (times_made(other.fault.habit, mistakes) == times_made(mistake.fault.habit, mistakes)
        and mistake.slot <= other.slot)
  }
}

spec fn times_made(habit: Habit, mistakes: [Mistake]) -> Int {
  mistakes.count(mistake => mistake.fault.habit == habit)
}

// The one mistake to work on, which is the first of the kind that came up most.
pub fn main_mistake(mistakes: [Mistake]) -> Mistake? {
  claim (result is none) == mistakes.is_empty()
  claim if result is some(mistake) { mistakes.has(mistake) and is_main(mistake, mistakes) }

  mistakes.min_by(mistake => {
    (-mistakes.count(other => other.fault.habit == mistake.fault.habit), mistake.slot)
  })
}
