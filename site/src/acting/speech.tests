test "she says which beat she means, when a word comes more than once" {
  phrase = Phrase { figures: [:coconut, :nap, :coconut] }
  expect diagnosis(phrase, Mistake { fault: :dropped, slot: 8 })
    .starts_with("You dropped the third “CO”.")
  expect diagnosis(phrase, Mistake { fault: :late, slot: 12 }) == "You kept “HOO!” waiting."
  expect diagnosis(phrase, Mistake { fault: :rest_filled, slot: 6 })
    .contains("the rest after “NAP”")
}

test "every beat of every phrase has a name" (phrase: Phrase) {
  for slot in phrase.beats() {
    expect name_beat(phrase, slot).contains(phrase.word_at(slot))
  }
}

test "a shorter pulse is a faster tempo" {
  expect [272, 320, 368].map(percent_faster) == [18, 0, -13]
}
