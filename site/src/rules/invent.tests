import random
import ./helpers { answer, exact_taps, flawless, play, play_right }
import ./samples { lunch }

fn after(taps: [Int]) -> Notebook {
  var notebook = flawless(6)
  play(edit notebook, lunch, taps)
  notebook
}

test "the first phrase is four plain beats and the closing thump" (luck: Size) {
  expect invent(Notebook(), luck).phrase.beats() == [0, 2, 4, 6, 8]
}

test "each kind of mistake gets a cure of its own, around the figure that it was made in" {
  rushed = invent(after([0, 320, 640, 1280, 2560, 2900, 3220, 3540]), 1)
  expect rushed.phrase.figures == [:big_ape, :fruit_salad, :big_ape]
  expect rushed.trouble_spots() == [6]

  dragged = invent(after([0, 320, 640, 1280, 2560, 3370, 3520, 3840]), 1)
  expect dragged.phrase.figures == [:coconut, :fruit_salad, :fruit_salad]

  dropped = invent(after([0, 640, 1280, 2560, 3200, 3520, 3840]), 2)
  expect dropped.phrase.figures == [:coconut, :coconut, :nap]
  expect dropped.trouble_spots() == [1, 5]

  swallowed = invent(after([0, 320, 640, 1280, 1920, 2560, 2880, 3200]), 1)
  expect swallowed.phrase.figures == [:nap, :big_ape, :nap]
  expect swallowed.trouble_spots() == [2, 10]

  added = invent(after([0, 320, 640, 960, 1280, 2560, 3200, 3520, 3840]), 1)
  expect added.phrase.figures == [:coconut, :nap, :coconut]
}

test "the same slip again gets a shorter cure" {
  taps = [0, 320, 640, 1280, 1920, 2560, 2880, 3200]
  var notebook = after(taps)
  play(edit notebook, lunch, taps)
  expect invent(notebook, 0).phrase.figures == [:nap, :big_ape]
}

test "once a slip is cured, the next lesson goes back over it" (luck: Size) {
  var notebook = after([0, 640, 1280, 2560, 3200, 3520, 3840])
  play_right(edit notebook, invent(notebook, 0).phrase)
  lesson = invent(notebook, luck)
  expect lesson.purpose == :lesson(:fruit_salad)
  expect lesson.phrase.figures == [:coconut, :fruit_salad]
  expect lesson.target == Slip { fault: :dropped, figure: :coconut, step: 1 }
}

test "lessons go to each open slip once, and to any of them when all are crossed off" (luck: Size) {
  var notebook = after([0, 640, 1280, 2560, 3200, 3520, 3840])
  play(edit notebook, lunch, [0, 320, 640, 1280, 1920, 2560, 2880, 3200])
  play(edit notebook, lunch, [0, 320, 640, 1280, 2560, 3370, 3520, 3840])
  play_right(edit notebook, lunch)
  for open in [3, 2, 1] {
    expect targets(notebook).size == open and not targets(notebook).has_any(notebook.crossed_off)
    lesson = invent(notebook, luck)
    expect answer(edit notebook, lesson, exact_taps(lesson.phrase)) == lesson.target
  }

  expect notebook.crossed_off.size == 3 and targets(notebook).same_as(notebook.crossed_off)
}

// Every slip that her next phrase might go back over.
fn targets(notebook: Notebook) -> Set<Slip> {
  Set.of(List.filled_by(12, luck => invent(notebook, luck)).filter_map(lesson => lesson.target))
}

test "sixteen right answers master everything, and the lessons go on" (luck: Size) {
  var notebook = Notebook()
  for lesson in 0..16 {
    phrase = invent(notebook, luck).phrase
    expect phrase.figures.size == 2 + lesson % 2
    play_right(edit notebook, phrase)
  }

  expect notebook.mastered().size == 8
  expect invent(notebook, luck).phrase.figures.size == 4
}

test "whatever a player drops, the next exercise has that very word in a trouble spot" (
  turns: [(u8, u16)],
) {
  var notebook = Notebook()
  for (index, luck) in turns[..min(turns.size, 12)] {
    phrase = invent(notebook, luck).phrase
    var taps = exact_taps(phrase)
    if not (1 <= index < taps.size - 1) {
      play_right(edit notebook, phrase)
      continue
    }

    _ = taps.remove(index)
    play(edit notebook, phrase, taps)
    cure = invent(notebook, luck)
    expect cure.trouble_spots().size > 0
    for spot in cure.trouble_spots() {
      expect cure.phrase.word_at(spot) == phrase.word_at(phrase.beats()[index])
    }
  }
}

// Each slot that this player counts is off by about 8%, those errors add up, and their hand adds
// about 20 ms more. They never get any better.
fn shaky_taps(phrase: Phrase, edit rng: random.Rng) -> List<Int> {
  var taps = List<Int>(), time = 0.0
  for slot in 0..=phrase.last_slot() {
    if phrase.beats().has(slot) {
      taps.push((time + 20.0 * rng.normal()).to_int_clamped(-999, 99_999))
    }

    time += 320.0 * (1.0 + 0.08 * rng.normal())
  }

  taps
}

test "a shaky beginner masters everything within 25 answers" {
  for seed in 0..20 {
    var rng = random.new(seed), notebook = Notebook(), answers = 0
    while notebook.learning() is not none {
      phrase = invent(notebook, rng.below(1000)).phrase
      play(edit notebook, phrase, shaky_taps(phrase, edit rng))
      answers += 1
      expect answers <= 25
    }
  }
}

test "at Stroll a lesson is the old slip's figure and then the new one, and can master it" (
  luck: Size,
) {
  var notebook = flawless(9)
  coconut = Phrase { figures: [:coconut, :big_ape] }
  play(edit notebook, coconut, [0, 170, 640, 1280, 1920, 2560])
  play_right(edit notebook, coconut)
  expect notebook.slips.keys() == [Slip { fault: :early, figure: :coconut, step: 1 }]

  notebook.choose(:walk)
  expect invent(notebook, luck).phrase.figures == [:mango, :coconut, :mango]
  notebook.choose(:stroll)
  phrase = invent(notebook, luck).phrase
  expect phrase.figures == [:coconut, :mango]
  play_right(edit notebook, phrase)
  expect notebook.has_mastered(:mango)
}

test "a cure is long at Walk, and short at Stroll" (luck: Size) {
  var notebook = flawless(8)
  play(edit notebook, lunch, [0, 320, 640, 1280, 1920, 2560, 2880, 3200])
  notebook.choose(:walk)
  expect invent(notebook, luck).phrase.figures == [:nap, :big_ape, :nap]
  notebook.choose(:stroll)
  expect invent(notebook, luck).phrase.figures == [:nap, :big_ape]
}

test "at Stroll, even someone who has mastered everything gets two figures" (luck: Size) {
  var notebook = flawless(16)
  notebook.choose(:stroll)
  expect invent(notebook, luck).phrase.figures.size == 2
}
