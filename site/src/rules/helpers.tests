// A pretend player, for the tests of the rules.
import ./exercise { Exercise }
import ./judge { judge }
import ./notebook { Notebook }
import ./phrase { Figure, Phrase }
import ./slip { Slip }

pub fn phrases_of_three() -> List<Phrase> {
  Figure.all.flat_map(a => Figure.all.flat_map(b => Figure.all.map(c => Phrase {
    figures: [a, b, c],
  })))
}

pub fn exact_taps(phrase: Phrase) -> List<Int> { phrase.beats().map(slot => slot * 320) }

// Answers an exercise that she played at Trot, and returns the slip that's crossed off.
pub fn answer(edit notebook: Notebook, exercise: Exercise, taps: [Int]) -> Slip? {
  notebook.note(exercise, :trot, judge(exercise.phrase, taps)).crossed_off
}

// Answers a lesson that goes back over no slip.
pub fn play(edit notebook: Notebook, phrase: Phrase, taps: [Int]) {
  _ = answer(
    edit notebook,
    Exercise { phrase, purpose: :lesson(phrase.figures[0]), target: none },
    taps,
  )
}

pub fn play_right(edit notebook: Notebook, phrase: Phrase) {
  play(edit notebook, phrase, exact_taps(phrase))
}

// The notebook of a player who has won this many bananas and never slipped.
pub fn flawless(bananas: Int) -> Notebook {
  var notebook = Notebook()
  for i in 0..bananas {
    play_right(edit notebook, Phrase { figures: [Figure.all[i / 2]] })
  }

  notebook
}
