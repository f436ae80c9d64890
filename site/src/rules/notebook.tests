import ./helpers { answer, flawless, play, play_right }
import ./judge { judge }
import ./samples { at_trot, coconut_nap, dropped_ape, two_apes }

test "two right answers master a figure, and then she teaches the next" {
  expect flawless(1).mastered().is_empty() and flawless(1).learning() == :big_ape
  expect flawless(5).mastered() == [:big_ape, :coconut] and flawless(5).learning() == :nap
  expect flawless(5).bananas_for(:nap) == 1 and flawless(5).bananas_for(:mango) == 0
  expect flawless(16).mastered().size == 8 and flawless(16).learning() is none
}

test "a right answer without the new figure wins no banana" {
  var notebook = flawless(6)
  play_right(edit notebook, coconut_nap)
  expect notebook.bananas == 6
}

test "a mistake is her worry until the next right answer, and stays in the tally" {
  var notebook = flawless(4)
  for _ in 0..2 { play(edit notebook, coconut_nap, [0, 320, 640, 1280, 1920]) }

  expect notebook.worry == Slip { fault: :rest_cut_short, figure: :nap, step: 2 }
  play_right(edit notebook, coconut_nap)
  expect notebook.worry is none
  expect Habit.all.map(habit => notebook.times_caught(habit)) == [0, 0, 0, 2, 0]
}

test "a notebook reads back, unless its worry was never written down" {
  var notebook = flawless(4)
  play(edit notebook, coconut_nap, [0, 640, 1280, 2560])
  expect json.try_decode<Notebook>(json.encode(notebook)) == notebook
  expect json.try_decode<Notebook>(`{"worry":{"fault":"early","figure":"nap","step":4}}`) is none
}

// What she notes of an answer at Trot, and whether it counts as a right one.
fn counted(phrase: Phrase, taps: [Int]) -> (Habit?, Bool) {
  var notebook = Notebook()
  play(edit notebook, phrase, taps)
  expect notebook.pacing.rights + notebook.pacing.wrongs == 1
  (notebook.worry?.fault.habit, notebook.pacing.rights == 1)
}

test "a wrong answer counts as right only if it's noted as rushing, and under 85% of her time" {
  expect counted(two_apes, [0, 400, 800, 1200, 1600]) == (some(:rushing), true)

  // 2176 ms is exactly 85%.
  expect counted(two_apes, [0, 544, 880, 1632, 2175]) == (some(:rushing), true)
  expect counted(two_apes, [0, 544, 880, 1632, 2176]) == (some(:rushing), false)
  expect counted(two_apes, [0, 640, 1100, 1920, 2560]) == (some(:rushing), false)
  expect counted(coconut_nap, [0, 320, 640, 1280, 1920]) == (some(:swallowing), false)
}

test "a choice starts the count afresh, even if it's the speed that she has already" {
  var notebook = Notebook()
  dropped = judge(two_apes, [0, 640, 1920, 2560])
  expect not notebook.adapt(:trot, dropped)
  notebook.choose(:trot)
  expect not notebook.adapt(:trot, dropped)
  expect notebook.adapt(:trot, dropped) and notebook.pacing.speed == :walk
}

test "the choice, her speed and the count read back, unless she's quicker than the choice" {
  var notebook = Notebook()
  notebook.choose(:walk)
  for played in [Speed.walk, :walk, :stroll] {
    _ = notebook.adapt(played, judge(two_apes, [0, 640, 1920, 2560]))
  }

  expect notebook.pacing.speed == :stroll and notebook.pacing.wrongs == 1
  expect json.try_decode<Notebook>(json.encode(notebook)) == notebook
  expect json.try_decode<Notebook>(`{"pacing":{"choice":"walk","speed":"trot"}}`) is none
}

test "a notebook from before there were speeds reads as it was, at Trot" {
  expect json.try_decode<Notebook>(`{"bananas":9,"slips":[],"worry":null}`) == flawless(9)
  expect flawless(9).pacing == Pacing(:trot)
}

const ape_lesson = Exercise { phrase: two_apes, purpose: :lesson(:big_ape), target: dropped_ape }
const without_ape = [0, 1280, 1920, 2560]

fn with_dropped_ape() -> Notebook {
  var notebook = Notebook()
  play(edit notebook, two_apes, without_ape)
  notebook
}

test "only a right answer to a lesson crosses its slip off, and only once" {
  var notebook = with_dropped_ape()
  expect answer(edit notebook, Exercise { ..ape_lesson, purpose: :cure }, at_trot) is none
  expect answer(edit notebook, Exercise { ..ape_lesson, target: none }, at_trot) is none
  expect answer(edit notebook, ape_lesson, [0, 400, 800, 1200, 1600]) is none
  expect notebook.crossed_off.is_empty()

  expect answer(edit notebook, ape_lesson, at_trot) == dropped_ape
  expect answer(edit notebook, ape_lesson, at_trot) is none
  expect notebook.crossed_off.keys() == [dropped_ape] and notebook.slips.size == 2
}

test "a slip that has been erased isn't crossed off" {
  var notebook = Notebook()
  expect answer(edit notebook, ape_lesson, at_trot) is none and notebook.crossed_off.is_empty()
}

test "a slip that she notes again is open again, and can be crossed off again" {
  var notebook = with_dropped_ape()
  expect answer(edit notebook, ape_lesson, at_trot) == dropped_ape
  expect answer(edit notebook, ape_lesson, without_ape) is none
  expect notebook.crossed_off.is_empty() and notebook.worry == dropped_ape
  expect answer(edit notebook, ape_lesson, at_trot) == dropped_ape
  expect notebook.slips.size == 1 and notebook.times_caught(:dropping) == 2
}

test "what's crossed off reads back, unless it's her worry or was never written down" {
  var notebook = with_dropped_ape()
  expect answer(edit notebook, ape_lesson, at_trot) == dropped_ape
  expect json.try_decode<Notebook>(json.encode(notebook)) == notebook

  slip = json.encode(dropped_ape)
  (noted, crossed) = (`"slips":[[` + slip + ",1]]", `"crossed_off":[` + slip + "]")
  expect json.try_decode<Notebook>("\{{noted},{crossed}}")?.crossed_off.size == 1
  expect json.try_decode<Notebook>("\{{noted}}")?.crossed_off.size == 0
  expect json.try_decode<Notebook>("\{{crossed}}") is none
  expect json.try_decode<Notebook>("\{{noted},{crossed},\"worry\":{slip}}") is none
}
