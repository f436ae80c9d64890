// A pretend player, for the tests of the rules.
import ./exercise { Exercise }
import ./judge { judge }
import ./notebook { Notebook }
import ./phrase { Figure, Phrase }
import ./slip { Slip }

pub fn phrases_of_three() -> List<Phrase> {
  Figure.all.flat_map(a => Figure.all.flat_map(b => Figure.all.map(c => Phrase {
    figures: [a, b, c],
  })))
}

pub fn exact_taps(phrase: Phrase) -> List<Int> { phrase.beats().map(slot => slot * 320) }

pub fn play_right(edit notebook: Notebook, phrase: Phrase) {
  notebook.record(phrase, judge(phrase, exact_taps(phrase)))
}

// Returns the slip that the answer crosses off.
pub fn answer(edit notebook: Notebook, exercise: Exercise, taps: [Int]) -> Slip? {
  verdict = judge(exercise.phrase, taps)
  notebook.record(exercise.phrase, verdict)
  notebook.cross_off(exercise, verdict)
}

// The notebook of a player who has won this many bananas and never slipped.
pub fn flawless(bananas: Int) -> Notebook {
  var notebook = Notebook()
  for i in 0..bananas {
    play_right(edit notebook, Phrase { figures: [Figure.all[i / 2]] })
  }

  notebook
}
