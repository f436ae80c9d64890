// How Mabel invents the next exercise.
import ./exercise { Exercise }
import ./notebook { Notebook }
import ./phrase { Figure, Phrase }
import ./slip { Slip }

// Whether these figures are what she prescribes for the slip's habit.
spec fn is_cure(figures: [Figure], slip: Slip, notebook: Notebook) -> Bool {
  trouble = slip.figure
  2 <= figures.size <= 3 and match slip.fault.habit {
    // The figure comes between plain beats.
    :rushing => every i, figure in figures {
      figure == if i == 1 { trouble } else { :big_ape }
    }

    // It follows the known figure with the most thumps.
    :dragging => is_known(figures[0], notebook)
      and (every other: Figure {
        not is_known(other, notebook) or thumps(other) <= thumps(figures[0])
      })
      and every i in 1..figures.size { figures[i] == trouble }

    // It comes twice running.
    :dropping => figures[0] == trouble and figures[1] == trouble

    // It takes turns with plain beats.
    :swallowing => every i, figure in figures {
      figure == if i == 1 { :big_ape } else { trouble }
    }

    // It takes turns with the known figure that has the fewest thumps.
    :adding => is_known(figures[1], notebook)
      and (every other: Figure {
        not is_known(other, notebook) or thumps(other) >= thumps(figures[1])
      })
      and every i, figure in figures { i == 1 or figure == trouble }
  }
}

// Everyone has met Big ape, which is the first phrase.
spec fn is_known(figure: Figure, notebook: Notebook) -> Bool {
  figure == :big_ape or notebook.has_mastered(figure)
}

spec fn thumps(figure: Figure) -> Int { figure.words.count(word => not word.is_empty()) }

// `luck` makes the choices that could go either way.
pub fn invent(notebook: Notebook, luck: Size) -> Exercise {
  claim never panics

  // Every exercise targets a mistake that the player has made, as soon as they've made one, and has
  // the figure that they made it in. The newest mistake comes first.
  claim (result.target is none) == notebook.slips.is_empty()
  claim if result.target is some(slip) {
    notebook.slips.has(slip) and result.phrase.figures.has(slip.figure)
  }

  claim if notebook.worry is some(slip) { result.target == slip and result.purpose == :cure }

  // She never picks a crossed-off slip over an open one.
  claim if result.target is some(slip) and notebook.crossed_off.has(slip) {
    every other, _ in notebook.slips { notebook.crossed_off.has(other) }
  }

  // Each habit gets its own cure, and nobody gets one when there's nothing to cure.
  claim if notebook.worry is some(slip) {
    is_cure(result.phrase.figures, slip, notebook)
  } else {
    result.purpose != :cure
  }

  // With two figures there are three beats, so one missing tap never leaves a lone thump, which
  // wouldn't count as an answer.
  claim result.phrase.figures.size >= 2

  // At Stroll it has just two. A lesson is then the figure of the slip that it goes back over, or a
  // familiar one if there's none, and the figure that it's about.
  claim if notebook.pacing.speed == :stroll { result.phrase.figures.size == 2 }
  claim if notebook.pacing.speed == :stroll and result.purpose is :lesson(topic) {
    result.phrase.figures[1] == topic
      and if result.target is some(slip) {
        result.phrase.figures[0] == slip.figure
      } else {
        is_known(result.phrase.figures[0], notebook)
      }
  }

  // Nobody is kept on cures for ever, or given a figure that they haven't come to yet.
  claim if notebook.worry is none and notebook.learning() is some(figure) {
    result.phrase.figures.has(figure)
  }

  claim every figure in result.phrase.figures {
    Int(figure) <= notebook.bananas / 2 or result.target?.figure == figure
  }

  if notebook.worry is some(slip) {
    return Exercise { phrase: cure_for(slip, notebook, luck), purpose: :cure, target: slip }
  }

  open = notebook.slips.keys().filter(slip => not notebook.crossed_off.has(slip))
  slips = if open.is_empty() { notebook.slips.keys() } else { open }
  target = if slips.is_empty() { none } else { some(slips[luck % slips.size]) }
  topic = notebook.learning() else familiar(notebook, luck)
  partner = target?.figure else familiar(notebook, luck / 8)
  Exercise { phrase: lesson_on(topic, partner, notebook, luck), purpose: :lesson(topic), target }
}

// A figure is met in a short phrase, and then has to be played twice in a longer one. The longest
// phrases are kept for those who have mastered everything, since small errors add up over them. At
// Stroll they're all short.
fn lesson_on(topic: Figure, partner: Figure, notebook: Notebook, luck: Size) -> Phrase {
  is_new = notebook.learning() is not none and notebook.bananas_for(topic) == 0
  if is_new or notebook.pacing.speed == :stroll { return Phrase { figures: [partner, topic] } }
  if notebook.learning() is not none { return Phrase { figures: [topic, partner, topic] } }
  Phrase { figures: [topic, partner, familiar(notebook, luck / 64), topic] }
}

// A beginner gets the short form of a cure, as does anyone at Stroll, and so does every second try
// at the same slip.
fn cure_for(slip: Slip, notebook: Notebook, luck: Size) -> Phrase {
  trouble = slip.figure
  other = familiar(notebook, luck)
  (short, long): (List<Figure>, List<Figure>) = match slip.fault.habit {
    // Plain beats on each side give a hurrying hand something to hold on to.
    :rushing => ([:big_ape, trouble], [:big_ape, trouble, :big_ape])

    // The busiest figure that the player knows pushes them along.
    :dragging => ([busiest(notebook), trouble], [busiest(notebook), trouble, trouble])

    // The lost beat comes round again and again.
    :dropping => ([trouble, trouble], [trouble, trouble, other])

    // Plain beats after the rest make it clear where it ends.
    :swallowing => ([trouble, :big_ape], [trouble, :big_ape, trouble])

    // The emptiest figure that the player knows is practice at keeping still.
    :adding => ([trouble, emptiest(notebook)], [trouble, emptiest(notebook), trouble])
  }

  is_short = notebook.pacing.speed == :stroll
    or notebook.mastered().size < 2
    or (notebook.slips.get(slip) else 0) % 2 == 0
  Phrase { figures: if is_short { short } else { long } }
}

// One of the figures that have been mastered, or the first one if none has.
fn familiar(notebook: Notebook, luck: Size) -> Figure {
  Figure.all[luck % max(1, notebook.bananas / 2)]
}

fn busiest(notebook: Notebook) -> Figure {
  if notebook.has_mastered(:caterpillar) { return :caterpillar }
  if notebook.has_mastered(:coconut) { :coconut } else { :big_ape }
}

fn emptiest(notebook: Notebook) -> Figure {
  if notebook.has_mastered(:nap) { :nap } else { :big_ape }
}
