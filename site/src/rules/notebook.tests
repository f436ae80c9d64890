import ./helpers { flawless, play_right }
import ./judge { judge }

const lunch = Phrase { figures: [:coconut, :nap] }

test "two right answers master a figure, and then she teaches the next" {
  expect flawless(1).mastered().is_empty() and flawless(1).learning() == :big_ape
  expect flawless(5).mastered() == [:big_ape, :coconut] and flawless(5).learning() == :nap
  expect flawless(5).bananas_for(:nap) == 1 and flawless(5).bananas_for(:mango) == 0
  expect flawless(16).mastered().size == 8 and flawless(16).learning() is none
}

test "a right answer without the new figure wins no banana" {
  var notebook = flawless(6)
  play_right(edit notebook, lunch)
  expect notebook.bananas == 6
}

test "a mistake is her worry until the next right answer, and stays in the tally" {
  var notebook = flawless(4)
  for _ in 0..2 {
    notebook.record(lunch, judge(lunch, [0, 320, 640, 1280, 1920]))
  }

  expect notebook.worry == Slip { fault: :rest_cut_short, figure: :nap, step: 2 }
  play_right(edit notebook, lunch)
  expect notebook.worry is none
  expect Habit.all.map(habit => notebook.times_caught(habit)) == [0, 0, 0, 2, 0]
}

test "a mistake on the join between figures goes to the one that caused it" {
  expect slip_of(lunch, Mistake { fault: :early, slot: 4 })
    == Slip { fault: :early, figure: :coconut, step: 4 }
  expect slip_of(lunch, Mistake { fault: :dropped, slot: 4 })
    == Slip { fault: :dropped, figure: :nap, step: 0 }
  expect slip_of(lunch, Mistake { fault: :dropped, slot: 8 })
    == Slip { fault: :dropped, figure: :nap, step: 4 }
}

test "a notebook reads back, unless its worry was never written down" {
  var notebook = flawless(4)
  notebook.record(lunch, judge(lunch, [0, 640, 1280, 2560]))
  expect json.try_decode<Notebook>(json.encode(notebook)) == notebook
  expect json.try_decode<Notebook>(`{"worry":{"fault":"early","figure":"nap","step":4}}`) is none
}
