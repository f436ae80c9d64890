// What Mabel remembers about a player, which is all that the page saves.
import json { Json }
import ./judge { Verdict }
import ./mistake { Fault, Habit, Mistake, main_mistake }
import ./phrase { Figure, Phrase, figure_slots }

// A mistake, placed by its figure so that it means something in another phrase. Step 4 is the
// thump that follows the figure.
pub data Slip is Json { fault: Fault, figure: Figure, step: SlipStep }
pub type SlipStep = Int where 0 <= it <= figure_slots

pub const bananas_to_master = 2
pub const all_bananas = 16

pub type Bananas = Int where 0 <= it <= all_bananas
type Count = Int where 1 <= it <= 1_000_000

// She teaches one figure at a time, so the number of bananas says which have been mastered.
// `worry` is the slip that she's working on, and `slips` counts each that she has ever worked on.
pub type Notebook {
  pub readonly bananas: Bananas = 0,
  pub readonly slips: Map<Slip, Count> = Map(),
  pub readonly worry: Slip? = none,
}
  claim if @worry is some(slip) { @slips.has(slip) }

pub Notebook is Json

pub fn Notebook.new() -> Notebook { Notebook {} }

pub fn Notebook.bananas_for(self, figure: Figure) -> Int {
  (@bananas - Int(figure) * bananas_to_master).clamp(0, bananas_to_master)
}

pub fn Notebook.has_mastered(self, figure: Figure) -> Bool {
  claim result == (@bananas >= 2 * (Int(figure) + 1))

  @bananas_for(figure) == bananas_to_master
}

pub fn Notebook.mastered(self) -> List<Figure> {
  Figure.all.filter(figure => @has_mastered(figure))
}

// The figure that she's teaching, which is none once they've all been mastered.
pub fn Notebook.learning(self) -> Figure? { Figure.all.get(@bananas / bananas_to_master) }

pub fn Notebook.times_caught(self, habit: Habit) -> Int {
  var total = 0
  for slip, count in @slips {
    if slip.fault.habit == habit { total += count }
  }

  total
}

pub fn Notebook.record(edit self, phrase: Phrase, verdict: Verdict) {
  require every mistake in verdict.mistakes { 0 <= mistake.slot <= phrase.last_slot() }

  // She writes down only what she heard, and forgets nothing.
  claim every slip, _ in @slips {
    (old @slips).has(slip) or any mistake in verdict.mistakes { slip == slip_of(phrase, mistake) }
  }

  claim every slip, _ in old @slips { @slips.has(slip) }

  // After a wrong answer she's worried about a mistake in that very answer, and after a right one
  // she isn't worried.
  claim (@worry is none) == verdict.is_accepted()
  claim if @worry is some(slip) {
    any mistake in verdict.mistakes { slip == slip_of(phrase, mistake) }
  }

  // A banana takes a right answer that has the figure in it, and is never taken away.
  spec is_earned =
    verdict.is_accepted() and old @learning() is some(figure) and phrase.figures.has(figure)
  claim @bananas == old @bananas + (if is_earned { 1 } else { 0 })

  if main_mistake(verdict.mistakes) is some(mistake) {
    slip = slip_of(phrase, mistake)
    @slips[slip] = Count.of((@slips.get(slip) else 0) + 1) else 1_000_000
    @worry = slip
  } else {
    @worry = none
    if @learning() is some(figure) and phrase.figures.has(figure) { @bananas += 1 }
  }
}

// Which of the phrase's figures a mistake was made in. A thump that's mistimed ends a gap of the
// wrong length, so it belongs to the figure in which that gap began.
pub fn figure_at_fault(phrase: Phrase, mistake: Mistake) -> Int {
  is_mistimed = mistake.fault.habit is :rushing | :dragging
  slot = if is_mistimed { mistake.slot - 1 } else { mistake.slot }
  slot.clamp(0, phrase.last_slot() - 1) / figure_slots
}

pub fn slip_of(phrase: Phrase, mistake: Mistake) -> Slip {
  require 0 <= mistake.slot <= phrase.last_slot()
  claim never panics

  // It's the same fault, at the same place in one of the phrase's own figures.
  claim result.fault == mistake.fault
  claim any index in 0..phrase.figures.size {
    phrase.figures[index] == result.figure and index * 4 + result.step == mistake.slot
  }

  index = figure_at_fault(phrase, mistake)
  Slip {
    fault: mistake.fault,
    figure: phrase.figures[index],
    step: mistake.slot - index * figure_slots,
  }
}
