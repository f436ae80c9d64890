// A mistake as the notebook keeps it.
import json { Json }
import ./mistake { Fault, Mistake, figure_at_fault }
import ./phrase { Figure, Phrase, figure_slots }

// It's placed by its figure, so that it means something in another phrase. Step 4 is the thump that
// follows the figure.
pub data Slip is Json { fault: Fault, figure: Figure, step: SlipStep }
pub type SlipStep = Int where 0 <= it <= figure_slots

pub fn slip_of(phrase: Phrase, mistake: Mistake) -> Slip {
  require 0 <= mistake.slot <= phrase.last_slot()
  claim never panics

  // It's the same fault, at the same place in one of the phrase's own figures.
  claim result.fault == mistake.fault
  claim any index in 0..phrase.figures.size {
    phrase.figures[index] == result.figure and index * 4 + result.step == mistake.slot
  }

  // Where two figures join, a mistimed thump goes to the first, and all else to the second.
  claim if 0 < mistake.slot < phrase.last_slot() and mistake.slot % 4 == 0 {
    result.step == (if mistake.fault.habit is :rushing | :dragging { 4 } else { 0 })
  }

  index = figure_at_fault(phrase, mistake)
  Slip {
    fault: mistake.fault,
    figure: phrase.figures[index],
    step: mistake.slot - index * figure_slots,
  }
}
